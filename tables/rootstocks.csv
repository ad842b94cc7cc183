rootstock,active lime,total lime,ipc,drought,vigour
Riparia Gloire,6,15,5,low,low
Gravesac,6,15,5,moderate,medium
101-14 MGt,9,20,10,low,low
44-53 M,10,20,10,high,medium
3309 C,11,20,10,low,medium
SO4,17,35,30,moderate,high
110 R,17,30,30,severe,high
1103 P,17,30,30,high,high
Kober 5 BB,20,35,40,low,high
420 A,20,35,40,moderate,low
140 Ru,20,50,90,severe,high
161-49 C,25,50,60,moderate,medium
41 B,40,60,60,moderate,medium
333 EM,40,60,70,high,high
Fercal,40,60,120,moderate,medium
