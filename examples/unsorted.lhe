<LesHouchesEvents version="3.0">
<init>
2212 2212 6.5e+03 6.5e+03 0 0 247000 247000 -4 1
1.9e+03 4.0e+00 1.9e+03 1
</init>
<event>
 5 1 1.0 100.0 0.0075 0.118
  2 -1 0 0 501   0   0.0 0.0  50.0  50.0   0.0 0. 9.
 -2 -1 0 0   0 501   0.0 0.0 -50.0  50.0   0.0 0. 9.
-11  1 5 5   0   0  30.0 0.0  40.0  50.0   0.0 0. 9.
 11  1 5 5   0   0 -30.0 0.0 -40.0  50.0   0.0 0. 9.
 23  2 1 2   0   0   0.0 0.0   0.0 100.0 100.0 0. 9.
</event>
</LesHouchesEvents>
