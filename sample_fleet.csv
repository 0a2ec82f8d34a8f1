Number,Vessel,Owner,Share
1272,Sæfinnur ÍS,Norðurhöfn hf.,7.8421503
1345,Hafrún EA,Norðurhöfn hf.,6.1093377
2184,Kaldá EA,Norðurhöfn hf.,4.9038120
1451,Brimnes RE,Ægisgarður hf.,8.2750114
2203,Viðvík RE,Ægisgarður hf.,5.4410862
1579,Gnýr GK,Suðurnesjafiskur ehf.,6.3128845
2262,Hópsvík GK,Suðurnesjafiskur ehf.,5.0174290
1661,Gullsker NS,Austfjarðaútgerðin hf.,5.9902176
2407,Barðsnes NK,Austfjarðaútgerðin hf.,3.2845501
1752,Heimaklettur VE,Eyjaafli ehf.,4.7719038
2444,Smáey VE,Eyjaafli ehf.,3.6602714
1833,Drangey SK,Skagastrandarbátar ehf.,7.1246650
1972,Ólafur Bjarni SH,Jökulmið ehf.,3.9087421
2340,Egill SH,Jökulmið ehf.,2.4410079
2025,Þorlákur ÍS,Djúpmenn ehf.,5.5823906
2158,Sigurfari SF,Hornsvík ehf.,4.9670352
2313,Örn KE,Guðrún Þórðardóttir,3.1159984
2464,Sólrún EA,Árskógsfiskur ehf.,3.8406127
2575,Hildur ÞH,Skjálfandi útgerð ehf.,2.9931546
2604,Dóri BA,Halldór Ásgeirsson,1.8742208
2712,Særós ST,Strandveiðar Jóns ehf.,1.4260733
2820,Æður MB,Æðarsker ehf.,1.1174454
