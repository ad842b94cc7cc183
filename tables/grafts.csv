grape,Riparia Gloire,Gravesac,101-14 MGt,44-53 M,3309 C,SO4,110 R,1103 P,Kober 5 BB,420 A,140 Ru,161-49 C,41 B,333 EM,Fercal
Cabernet Franc,good,good,good,good,good,good,good,good,no,good,fair,good,good,good,good
Cabernet Sauvignon,good,good,good,fair,fair,fair,good,good,no,good,good,good,good,good,good
Chardonnay,good,good,good,good,good,good,fair,good,good,good,fair,good,good,good,good
Chenin,good,good,good,good,fair,good,good,good,good,good,fair,good,good,,good
Gamay,good,good,good,good,good,good,good,good,good,good,fair,good,good,,good
Grenache,,good,good,good,good,fair,good,good,fair,good,good,good,good,good,good
Merlot,good,good,good,good,good,good,good,good,fair,good,fair,good,fair,good,good
Mourvèdre,,good,good,good,good,good,good,good,good,good,no,fair,good,good,good
Pinot Noir,good,good,good,good,good,good,no,good,good,good,fair,good,fair,good,good
Riesling,good,good,good,,good,good,good,good,good,good,fair,good,good,good,good
Sauvignon Blanc,good,good,good,good,fair,good,good,good,no,good,good,good,good,good,good
Sémillon,good,good,good,good,good,good,good,good,fair,good,fair,good,good,good,good
Syrah,good,good,fair,good,fair,good,no,good,good,good,fair,fair,good,good,good
Viognier,good,good,good,good,good,good,good,good,good,good,fair,good,good,,good
