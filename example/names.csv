name,genitive,variants
Bjarni,Bjarna,Biarne
Einar,Einars,Einer
Guðrún,Guðrúnar,Gudrun Gunna
Helga,Helgu,
Jón,Jóns,Jon Joen
Magnús,Magnúsar,Magnus
Sigríður,Sigríðar,Sigrid Sigridur
Sigurður,Sigurðar Sigurðs,Sigurd Sivert
Þóra,Þóru,Thora
