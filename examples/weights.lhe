<LesHouchesEvents version="3.0">
<header>
<initrwgt>
<weightgroup name="scale" combine="envelope">
<weight id="1"> MUR=0.5 </weight>
<weight id="2"> MUR=2.0 </weight>
</weightgroup>
<weightgroup name="PDF" combine="replicas">
<weight id="10"> member 0 </weight>
<weight id="11"> member 1 </weight>
<weight id="12"> member 2 </weight>
</weightgroup>
</initrwgt>
</header>
<init>
2212 2212 6.5e+03 6.5e+03 0 0 247000 247000 -4 1
5.04e+02 1.2e+00 5.04e+02 1
</init>
<event>
 8 1 +5.0400e+02 1.7300e+02 7.5468e-03 1.1800e-01
  21 -1  0  0 501 502 +0.0000000e+00 +0.0000000e+00 +3.1250000e+02 3.1250000e+02 0.0000e+00 0. 9.
  21 -1  0  0 502 503 +0.0000000e+00 +0.0000000e+00 -2.0410000e+02 2.0410000e+02 0.0000e+00 0. 9.
   6  2  1  2 501   0 +2.0146119e+01 +1.1680485e+02 +1.9812741e+02 2.8850080e+02 1.7300e+02 0. 9.
  -6  1  1  2   0 503 -2.0146119e+01 -1.1680485e+02 -8.9727406e+01 2.2809920e+02 1.7300e+02 0. 9.
  24  2  3  3   0   0 -4.0302043e+01 +1.0846914e+02 +1.7095443e+02 2.2153868e+02 8.0400e+01 0. 9.
   5  1  3  3 501   0 +6.0448162e+01 +8.3357176e+00 +2.7172972e+01 6.6962115e+01 4.7000e+00 0. 9.
 -11  1  5  5   0   0 -4.6349993e+01 +1.0499211e+02 +1.0605966e+02 1.5627001e+02 0.0000e+00 0. 9.
  12  1  5  5   0   0 +6.0479497e+00 +3.4770274e+00 +6.4894776e+01 6.5268671e+01 0.0000e+00 0. 9.
<rwgt>
<wgt id="1"> +5.6120e+02 </wgt>
<wgt id="2"> +4.4930e+02 </wgt>
<wgt id="10"> +5.0400e+02 </wgt>
<wgt id="11"> +5.0710e+02 </wgt>
<wgt id="12"> +4.9980e+02 </wgt>
</rwgt>
</event>
<event>
 8 1 +5.0400e+02 1.7300e+02 7.5468e-03 1.1800e-01
  21 -1  0  0 501 502 +0.0000000e+00 +0.0000000e+00 +9.5300000e+01 9.5300000e+01 0.0000e+00 0. 9.
  21 -1  0  0 502 503 +0.0000000e+00 +0.0000000e+00 -6.1180000e+02 6.1180000e+02 0.0000e+00 0. 9.
   6  2  1  2 501   0 -1.2608392e+02 -9.7532984e+01 -3.3798765e+02 4.1179423e+02 1.7300e+02 0. 9.
  -6  1  1  2   0 503 +1.2608392e+02 +9.7532984e+01 -1.7851235e+02 2.9530577e+02 1.7300e+02 0. 9.
  24  2  3  3   0   0 -1.4225655e+02 -1.1641711e+02 -3.2819229e+02 3.8466116e+02 8.0400e+01 0. 9.
   5  1  3  3 501   0 +1.6172631e+01 +1.8884129e+01 -9.7953573e+00 2.7133067e+01 4.7000e+00 0. 9.
 -11  1  5  5   0   0 -1.0983826e+02 -1.0175356e+02 -3.1095557e+02 3.4512548e+02 0.0000e+00 0. 9.
  12  1  5  5   0   0 -3.2418294e+01 -1.4663554e+01 -1.7236716e+01 3.9535680e+01 0.0000e+00 0. 9.
<rwgt>
<wgt id="1"> +5.7310e+02 </wgt>
<wgt id="2"> +4.4020e+02 </wgt>
<wgt id="10"> +5.0400e+02 </wgt>
<wgt id="11"> +5.1150e+02 </wgt>
<wgt id="12"> +5.0230e+02 </wgt>
</rwgt>
</event>
</LesHouchesEvents>
