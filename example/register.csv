id,name,father,mother
H1,Jón Jónsson,,
H2,Guðrún Einarsdóttir,,
H3,Sigurður Jónsson,H1,H2
H4,Helga Jónsdóttir,H1,H5
H5,Þóra Bjarnadóttir,,
H6,Einar Magnússon,H3,H7
H7,Sigríður Sigurðardóttir,,
H8,Bjarni Guðrúnarson,,H2
