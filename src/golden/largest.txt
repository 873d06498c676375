# Empire of Zuachalco › Pathennick › Thindien › Trade 4s Lane › No. 1 › Cona Methellan
Cona Methellan (1.1.1.1.1)
A trade 9 of the folk 2, aged 40, who lives at No. 1 Trade 4s Lane, Thindien, Pathennick, with her husband Brovoc.
Cona has a stoop from low ceilings, and takes every joke as a plan. She wants the name of whoever has been using her name. Secretly, she lied to the census taker about one thing.
She has a sister Brodys in Vanava, a brother Dailan in Rhytmor and a sister Myvwen in Tenaig. They meet each midsummer at a ruined inn. Cona is in business with Brarvar Steilstad in Theilness. Together they owe the crown for a shipment that wolves ate.
- husband Brovoc Lladovard, 46, trade 13, in bed 1 in Thindien, Pathennick
- sister Brodys Methellan, 46, trade 6, in bed 1732176 in Vanava, Mivezza
- brother Dailan Methellan, 50, trade 10, in bed 9360163 in Rhytmor, Yoypan
- sister Myvwen Methellan, 55, trade 4, in bed 10770276 in Tenaig, Llarmor
- partner Brarvar Steilstad, 42, trade 9, in bed 7295238 in Theilness, Volvik
- nephew Palyn Methellan, 15, apprentice trade 27, in bed 1732178 in Vanava, Mivezza
- niece Gyla Methellan, 18, apprentice trade 2, in bed 1732179 in Vanava, Mivezza
- niece Breva Brydanellan, 12, apprentice trade 10, in bed 9360164 in Rhytmor, Yoypan
- nephew Dynoc Brydanellan, 17, apprentice trade 3, in bed 9360165 in Rhytmor, Yoypan

# Empire of Zuachalco › Tlemitlan › Hodidford › Eel Yard › No. 27 › Hannie Fadwick
Hannie Fadwick (12.56.19.27.2)
A trade 1 of the folk 6, aged 20, who lives at No. 27 Eel Yard, Hodidford, Tlemitlan, with her husband Honnock.
Hannie has a tattoo with a spelling mistake, and speaks to children as if to judges. She wants to lose a follower in a green cloak. Secretly, she keeps a bag packed.
She has a brother Pedlam in Mamuzagh, a brother Mevin in Karvik, a sister Taddie in Wenmere and a brother Crevard in Farfen. They all claim to have been the favorite. Hannie is in business with Zeyan Monomtec in Tynennick and Naamud Sihani in Haariya. Together they have a method that will make them rich, once it works.
- husband Honnock Perley, 35, left-handed trade 4, in bed 12564756 in Hodidford, Tlemitlan
- brother Pedlam Fadwick, 26, trade 23, in bed 1676634 in Mamuzagh, Mivezza
- brother Mevin Fadwick, 29, trade 13, in bed 4910350 in Karvik, Yiskand
- sister Taddie Fadwick, 33, trade 2, in bed 10348771 in Wenmere, Pynmor
- brother Crevard Fadwick, 36, left-handed trade 21, in bed 11703390 in Farfen, Llarmor
- partner Zeyan Monomtec, 32, trade 1, in bed 1207411 in Tynennick, Pathennick
- partner Naamud Sihani, 24, trade 1, in bed 6242424 in Haariya, Musdur

# Empire of Zuachalco
5758855 of 5758855 in 12 rows (12740002916191312300)
1. Pathennick: 702964 of 702964
Grown from the seed "87687".
folk 1 921413, folk 2 844628, folk 3 767849, folk 4 691057, folk 5 614281, folk 6 537500, folk 7 460712, folk 8 383922, folk 9 307138, folk 10 230355
trade 1 548212, trade 2 512208, trade 3 477530, trade 4 444011, trade 5 411719, trade 6 380689, trade 7 350844, trade 8 322184, trade 9 294808, trade 10 268593, trade 11 243643, trade 12 219864, trade 13 197352, trade 14 176034, trade 15 155902, trade 16 137038, trade 17 119378, trade 18 102926, trade 19 87713, trade 20 73711, trade 21 60894, trade 22 49345, trade 23 38974, trade 24 29852, trade 25 21924, trade 26 15221, trade 27 9757, trade 28 5463, trade 29 2436, trade 30 630

# Empire of Zuachalco › Musdur
486653 of 486653 in 90 rows (14490393565305641496)
1. Railiri: 39217 of 39217
A land of dunes that walk a mile a year. Known for its trade 8s.
folk 5 120169, folk 4 118284, folk 8 77938, folk 9 51748, folk 6 46346, folk 1 31883, folk 7 18137, folk 3 14717, folk 2 4081, folk 10 3350
trade 1 58670, trade 3 48373, trade 2 47012, trade 4 40206, trade 8 37290, trade 5 29696, trade 10 26321, trade 9 25870, trade 7 25404, trade 11 24668, trade 6 18157, trade 12 17655, trade 14 13048, trade 13 12385, trade 15 12257, trade 16 10402, trade 19 8910, trade 18 7160, trade 17 4650, trade 20 4117, trade 22 3828, trade 21 3467, trade 24 1829, trade 25 1743, trade 23 1699, trade 26 758, trade 27 607, trade 28 317, trade 29 132, trade 30 22

# Empire of Zuachalco › Musdur › Tomepec
10176 of 10176 in 74 rows (316116035945717412)
1. Chalk Steps: 186 of 186
Built for a fair that never packed up. Known for its trade 10s.
folk 5 4248, folk 9 3164, folk 4 1964, folk 1 354, folk 6 236, folk 3 82, folk 10 75, folk 2 38, folk 8 14, folk 7 1
trade 10 1520, trade 3 1184, trade 8 1011, trade 11 906, trade 1 770, trade 12 697, trade 9 671, trade 4 633, trade 5 511, trade 2 447, trade 7 295, trade 6 279, trade 15 177, trade 13 168, trade 14 167, trade 19 167, trade 16 166, trade 18 148, trade 17 122, trade 25 25, trade 20 23, trade 21 22, trade 23 19, trade 24 18, trade 26 12, trade 27 12, trade 22 5, trade 28 1

# Empire of Zuachalco › Musdur › Tomepec › Sparrow Close
184 of 184 in 67 rows (9688464705489961575)
1. Didlow, trade 3: 1 of 1
It was a grand address, once. Known for its trade 19s.
folk 9 156, folk 6 17, folk 5 5, folk 10 4, folk 4 2
trade 1 43, trade 3 29, trade 10 27, trade 2 12, trade 9 10, trade 19 10, trade 4 9, trade 17 8, trade 12 7, trade 18 5, trade 14 4, trade 16 4, trade 5 3, trade 13 3, trade 7 2, trade 8 2, trade 22 2, trade 25 2, trade 11 1, trade 23 1

# Empire of Zuachalco › Musdur › Tomepec › Sparrow Close › No. 66
6 of 6 in 6 rows (604536114458212453)
1. Zaazud Yamari, 45, trade 1 (head): 1 of 1

# Empire of Zuachalco › Musdur › Tomepec › Sparrow Close › No. 66 › Faarah Yamari
Faarah Yamari (6.12.45.66.5)
An apprentice trade 10 of the folk 9, aged 15, who lives at No. 66 Sparrow Close, Tomepec, Musdur, with her father Zaazud and mother Jaazeen.
Faarah has a braid long enough to sit on, and straightens other people's collars. She wants a buyer for forty identical left boots. Secretly, she shelters a deserter in the loft.
In trouble, she would run to her aunt Yameen in Hodwold. Faarah is in business with Tarra Tilelli in Vindezza, Myroc Brynard in Derwy and Slevka Drozhinsk in Twerfen. Together they plan to run away to the capital and undercut everyone.
- father Zaazud Yamari, 45, trade 1, in bed 6282330 in Tomepec, Musdur
- mother Jaazeen Jumani, 43, left-handed trade 1, in bed 6282331 in Tomepec, Musdur
- brother Hufim Yamari, 18, apprentice trade 1, in bed 6282332 in Tomepec, Musdur
- brother Raahir Yamari, 12, apprentice trade 1, in bed 6282333 in Tomepec, Musdur
- sister Qifa Yamari, 17, apprentice trade 3, in bed 6282335 in Tomepec, Musdur
- partner Tarra Tilelli, 16, apprentice trade 10, in bed 2478153 in Vindezza, Bokhot
- partner Myroc Brynard, 15, apprentice trade 10, in bed 8983948 in Derwy, Yoypan
- partner Slevka Drozhinsk, 17, apprentice trade 10, in bed 12545451 in Twerfen, Tlemitlan
- aunt Yameen Yamari, 42, trade 2, in bed 4595244 in Hodwold, Rushiya
- aunt Judah Yamari, 54, trade 3, in bed 11305705 in Yasaashan, Llarmor
- aunt Radeen Jumani, 51, trade 15, in bed 4318692 in Bidmere, Rushiya
- aunt Saafeen Jumani, 47, trade 6, in bed 11290333 in Yasaashan, Llarmor
- cousin Jaasha Yamari, 18, apprentice trade 2, in bed 4595245 in Hodwold, Rushiya
- cousin Zufim Yamari, 12, left-handed apprentice trade 8, in bed 4595246 in Hodwold, Rushiya
- cousin Marah Zihani, 19, apprentice trade 6, in bed 11305706 in Yasaashan, Llarmor
- cousin Hizan Zihani, 13, apprentice trade 3, in bed 11305707 in Yasaashan, Llarmor
- cousin Nahira Zihani, 16, apprentice trade 3, in bed 11305708 in Yasaashan, Llarmor
- cousin Yaazan Jumani, 12, apprentice trade 15, in bed 4318693 in Bidmere, Rushiya
- cousin Zaman Jumani, 19, apprentice trade 8, in bed 4318694 in Bidmere, Rushiya
- cousin Huza Jifavi, 18, apprentice trade 7, in bed 11290334 in Yasaashan, Llarmor
- cousin Faza Jifavi, 13, apprentice trade 6, in bed 11290335 in Yasaashan, Llarmor
- cousin Qahud Jifavi, 16, apprentice trade 1, in bed 11290336 in Yasaashan, Llarmor

# Empire of Zuachalco
62 of 5758855 in 12 rows (11338851851868235619)
1. Pathennick: 16 of 702964
Grown from the seed "87687".
folk 1 12, folk 2 11, folk 3 11, folk 4 7, folk 5 7, folk 7 4, folk 6 3, folk 9 3, folk 10 3, folk 8 1
trade 30 62

# Empire of Zuachalco › Bokhot
10 of 621864 in 115 rows (10443222366739015795)
4. Vindezza: 1 of 24941
A land of fog, mostly. Known for its trade 21s.
folk 5 5, folk 3 2, folk 7 2, folk 4 1
trade 30 10

# Empire of Zuachalco › Bokhot › Khorukhot
3 of 18022 in 110 rows (4385558758774317543)
38. Almond Steps: 1 of 192
Built around a well with stairs in it. Known for its trade 22s.
folk 5 3
trade 30 3

# Empire of Zuachalco › Bokhot › Khorukhot › Almond Steps
1 of 192 in 73 rows (6134158419817581059)
51. Groruzash, trade 30: 1 of 3
It is steeper on the way back. Known for its trade 22s.
folk 5 1
trade 30 1

# Empire of Zuachalco › Bokhot › Khorukhot › Almond Steps › No. 51
1 of 3 in 3 rows (7006508511545867255)
3. Murzesha Groruzash, 16, left-handed apprentice trade 30 (child): 1 of 1

# Empire of Zuachalco › Bokhot › Khorukhot › Almond Steps › No. 51 › Murzesha Groruzash
Murzesha Groruzash (3.6.38.51.3)
A left-handed apprentice trade 30 of the folk 5, aged 16, who lives at No. 51 Almond Steps, Khorukhot, Bokhot, with her mother Khorka and father Narkur.
Murzesha has buttons that are all different, and answers every question with another. She wants to get a friend out of the debtors' prison. Secretly, she has never believed a word of the temple's teaching.
In trouble, she would run to her uncle Zakhur in Burazagh. Murzesha is in business with Cirran Bassone in Thilille, Dimbie Henley in Nowatu, Mualoc Xechoma in Cimepec and Parra Danwick in Pailwy. Together they plan to run away to the capital and undercut everyone.
- mother Khorka Groruzash, 50, trade 30, in bed 2575518 in Khorukhot, Bokhot
- father Narkur Dukozuzh, 51, trade 4, in bed 2575519 in Khorukhot, Bokhot
- partner Cirran Bassone, 18, apprentice trade 30, in bed 383751 in Thilille, Pathennick
- partner Dimbie Henley, 19, apprentice trade 30, in bed 4817728 in Nowatu, Rushiya
- partner Mualoc Xechoma, 19, apprentice trade 30, in bed 8345162 in Cimepec, Yoypan
- partner Parra Danwick, 15, apprentice trade 30, in bed 12357470 in Pailwy, Tlemitlan
- uncle Zakhur Groruzash, 54, trade 13, in bed 4460119 in Burazagh, Rushiya
- aunt Nambesha Groruzash, 38, trade 5, in bed 6904620 in Drazolagh, Volvik
- uncle Morzur Dukozuzh, 42, trade 1, in bed 4472670 in Khombot, Rushiya
- aunt Zhoska Dukozuzh, 51, trade 1, in bed 6889110 in Drazolagh, Volvik
- cousin Tukhok Nukhash, 14, apprentice trade 13, in bed 4460120 in Burazagh, Rushiya
- cousin Morkesha Nukhash, 17, apprentice trade 13, in bed 4460121 in Burazagh, Rushiya
- cousin Nazka Groruzash, 17, apprentice trade 5, in bed 6904622 in Drazolagh, Volvik
- cousin Zhorka Groruzash, 12, apprentice trade 5, in bed 6904623 in Drazolagh, Volvik
- cousin Bashuk Dukozuzh, 14, apprentice trade 1, in bed 4472671 in Khombot, Rushiya
- cousin Draska Dukozuzh, 18, apprentice trade 15, in bed 4472672 in Khombot, Rushiya
- cousin Bakka Dukozuzh, 18, left-handed apprentice trade 1, in bed 6889112 in Drazolagh, Volvik
- cousin Grazok Dukozuzh, 13, apprentice trade 18, in bed 6889113 in Drazolagh, Volvik
