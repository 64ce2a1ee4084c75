// Finds the weights in an event's extra lines.
//
//   <rwgt> <wgt id="1"> 1.25 </wgt> </rwgt>
//   <weights> 1.25 1.75 </weights>
import ./cutting { Extent }
import ./markup { Token, attribute_of, tokens_in }

// A <wgt> element, whose `text` includes its tags.
pub data Named { id: [u8]?, text: [u8], extent: Extent, is_closed: Bool }

// A value in a <weights> list.
pub data Listed { text: [u8], extent: Extent }

// Several blocks of one kind count as one.
pub type Weights {
  pub readonly has_rwgt: Bool = false,
  pub readonly named: List<Named> = [],
  pub readonly has_list: Bool = false,
  pub readonly listed: List<Listed> = [],
  pub readonly blocks: List<Extent> = [],
}

pub fn Weights.count(self) -> Int { @named.size + @listed.size }

pub spec fn Weights.are_in_blocks(self) -> Bool {
  (@has_rwgt or @named.is_empty()) and (@has_list or @listed.is_empty())
}

pub fn Weights.read(text: [u8]) -> Weights {
  claim result.are_in_blocks()

  var weights = Weights {}, rwgt_starts = List<Size>(), list_starts = List<Size>()
  var open_wgt: Token? = none, previous_end = 0
  for token in tokens_in(text, 0, _ => true) {
    invariant weights.has_rwgt or (rwgt_starts.is_empty() and open_wgt is none)
    invariant weights.has_list or list_starts.is_empty()

    if not list_starts.is_empty() and open_wgt is none {
      weights.add_values(text, previous_end, token.start)
    }

    previous_end = token.end()
    is_wgt = not rwgt_starts.is_empty() and token.is_named("wgt")
    if not (is_wgt or token.is_named("rwgt") or token.is_named("weights")) { continue }

    if open_wgt.take() is some(tag) {
      is_closed = is_wgt and token.kind == :closing
      end = if is_closed { token.end() } else { text[..token.start].trim_end().size }
      weights.named.push(named_by(tag, text, end, is_closed))
    }

    if is_wgt {
      if token.kind == :opening { open_wgt = token }
      if token.kind == :empty { weights.named.push(named_by(token, text, token.end(), true)) }
    } else if token.is_named("rwgt") {
      if token.kind != :closing { weights.has_rwgt = true }
      weights.follow_block(token, edit rwgt_starts)
    } else {
      if token.kind != :closing { weights.has_list = true }
      weights.follow_block(token, edit list_starts)
    }
  }

  weights
}

fn named_by(tag: Token, text: [u8], end: Size, is_closed: Bool) -> Named {
  extent = Extent { start: tag.start, end }
  Named { id: attribute_of(tag.text, "id"), text: text[tag.start..end], extent, is_closed }
}

const whitespace = ascii_set_where(byte => byte.is_space())

// Adds each word from `first` up to `end`.
fn Weights.add_values(edit self, text: [u8], first: Size, end: Size) {
  from text
  claim terminates

  plain = text[..end]
  var start = plain.skip(first, whitespace)
  while start < end {
    decreases end - start

    size = plain[start..].find_in(whitespace) else (end - start)
    extent = Extent { start, end: start + size }
    @listed.push(Listed { text: plain[start..extent.end], extent })
    start = plain.skip(extent.end, whitespace)
  }
}

// Takes a block's tag, and the starts of the open blocks of its kind.
fn Weights.follow_block(edit self, tag: Token, edit starts: List<Size>) {
  if tag.kind != :closing { starts.push(tag.start) }
  if tag.kind == :opening { return }
  @blocks.push(Extent { start: starts.pop() else return, end: tag.end() })
}
