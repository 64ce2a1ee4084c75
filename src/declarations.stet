// Reads the weights that a file declares before its first event.
//
//   <initrwgt>
//     <weightgroup name="PDF"> <weight id="10"> member 0 </weight> </weightgroup>
//     <weight id="up"/>
//   </initrwgt>
import ./cutting { Extent }
import ./markup { Token, attribute_of, tokens_in, starts_tag_named }

pub data Declaration { id: List<u8>?, extent: Extent }

// A named group has the declarations from `first` up to `end`.
pub data Group { name: List<u8>, first: Size, end: Size }

pub type Declarations {
  pub readonly weights: List<Declaration> = [],
  pub readonly groups: List<Group> = [],
  pub readonly blocks: List<Extent> = [],  // Each <initrwgt> and <weightgroup>.
}

pub type Element = initrwgt | weightgroup | weight

pub type Unreadable = never_closed(Element) | weightinfo

pub fn Unreadable.message(self) -> Text {
  match self {
    :never_closed(element) => "<{element.name}> is never closed"
    :weightinfo => "weights that are declared by <weightinfo> aren't supported"
  }
}

// `first` is how many declarations came before its tag.
data Opened { element: Element, tag: Token, first: Size }

// Fails if they're Unreadable.
pub fn Declarations.read(preamble: [u8]) -> Declarations {
  tokens = tokens_of(preamble)
  if tokens.any(token => token.is_named("weightinfo")) { fail Unreadable.weightinfo }

  var declarations = Declarations {}, open = List<Opened>()
  for token in tokens {
    inside = open.last()?.element
    element = Element.all.first_where(one => token.is_named(one.name)) else {
      if inside is some(outer) and token.is_named("header") { fail Unreadable.never_closed(outer) }
      continue
    }

    match effect_of(inside, element, is_closing: token.kind == :closing) {
      :nothing => {}
      :interrupts => fail Unreadable.never_closed(inside else panic("an element is open"))
      :closes => declarations.add(open.pop() else panic("an element is open"), token.end())
      :opens => {
        opened = Opened { element, tag: token, first: declarations.weights.size }
        if token.kind == :empty { declarations.add(opened, token.end()) } else { open.push(opened) }
      }
    }
  }

  if open.last() is some(opened) { fail Unreadable.never_closed(opened.element) }
  declarations
}

type Effect = opens | closes | interrupts | nothing

// What a tag does to the innermost open element. One that does nothing is only text.
table effect_of(inside: Element?, tag: Element, is_closing: Bool) -> Effect {
  none               | :initrwgt    | false => :opens
  none               | _            | _     => :nothing
  some(:weight)      | :weight      | true  => :closes
  some(:weight)      | _            | _     => :interrupts
  some(:weightgroup) | :weightgroup | true  => :closes
  some(:initrwgt)    | :initrwgt    | true  => :closes
  _                  | :initrwgt    | _     => :interrupts
  _                  | _            | false => :opens
  _                  | _            | true  => :nothing
}

fn Declarations.add(edit self, opened: Opened, end: Size) {
  tag = opened.tag.text
  extent = Extent { start: opened.tag.start, end }
  if opened.element == :weight {
    @weights.push(Declaration { id: attribute_of(tag, "id").map(id => copy id), extent })
    return
  }

  @blocks.push(extent)
  name = attribute_of(tag, "name") else attribute_of(tag, "type") else return
  if opened.element == :weightgroup {
    @groups.push(Group { name, first: opened.first, end: @weights.size })
  }
}

// A comment that's left open in the header ends with the header, as it does for an Enclosure.
fn tokens_of(preamble: [u8]) -> List<Token> {
  tokens = tokens_in(preamble, 0, is_known_tag)
  some(Token { kind: :open_comment, start, text }) = tokens.last() else return tokens
  header_end = start + (text.find_bytes("</header") else return tokens)
  tokens + tokens_in(preamble, header_end, is_known_tag)
}

// The rest of a header is free text, in which `m<cut isn't` mustn't start a tag and a quotation.
fn is_known_tag(text: [u8]) -> Bool {
  Element.all.any(element => starts_tag_named(text, element.name))
    or starts_tag_named(text, "weightinfo")
    or (starts_tag_named(text, "header") and text.starts_with("</"))
}
