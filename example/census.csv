year,household,name,age,entry,source
1835,Hóll,Jón Jónsson,45,H1,p. 12
1835,Hóll,Guðrún Einarsdóttir,41,H2,p. 12
1835,Hóll,Sigurður Jónsson,11,H3,p. 12
1840,Hóll,Joen Joensen,51,H1,p. 9
1840,Hóll,Gudrun Einersdatter,46,H2,p. 9
1840,Hóll,Sivert Joensen,16,H3,p. 9
1845,Hóll,Guðrún Einarsdóttir,52,H2,p. 14
1845,Hóll,Sigríður Sigurðardóttir,22,H7,p. 14
1845,Hólskot,Jón Jónsson,27,H1,p. 15
1845,Hólskot,Þóra Bjarnadóttir,25,H5,p. 15
1845,Hólskot,Sigríður Sigurðsdóttir,23,H7,p. 15
1850,Hóll,Magnús Bjarnason,33,,p. 11
1850,Hóll,Einar Magnússon,3,H6,p. 11
1850,Hóll,Bjarni Guðrúnarson,1,H8,p. 11
1850,Hólskot,Jon Jonsson,31,H1,p. 12
1850,Hólskot,Thora Bjarnad.,,H5,p. 12
1850,Hólskot,Helga Jónsdóttir,4,H4,p. 12
