# Empire of Binezza › Vorescento › Vavia › Vine Close › No. 1 › Deretta Rarelli
Deretta Rarelli (1.1.1.1.1)
A trade 1 of the folk 1, aged 21, who lives at No. 1 Vine Close, Vavia, Vorescento, with her husband Lascino.
Deretta has a coat made for someone much larger, and will bet on anything. She wants to return something before it is missed. Secretly, she has the only key to the old prison.
She has a brother Florran in Rondento. They own an orchard that none of them can find. Deretta is in business with Dando Marone in Tandento. Together they rent a warehouse with one locked room.
- husband Lascino Serani, 37, trade 1, in bed 1 in Vavia, Vorescento
- brother Florran Rarelli, 35, trade 1, in bed 6533497 in Rondento, Sinezza
- partner Dando Marone, 26, trade 1, in bed 7319185 in Tandento, Tenona

# Empire of Binezza › Venara › Tindara › Lark Alley › No. 28 › Cendan Flonevani
Cendan Flonevani (14.90.20.28.2)
A trade 1 of the folk 1, aged 25, who lives at No. 28 Lark Alley, Tindara, Venara, with his wife Fliscetta.
Cendan has a scarf in every weather, and takes every joke as a plan. He wants a translator for a letter he found in a fish. Secretly, he belongs to a forbidden choir.
He has a brother Divan in Dondia and a sister Flavina in Lelezza. They swore never to say what happened at the mill. Cendan is in business with Liscetta Lelelli in Flesinento, Cerina Flevandelli in Lindento and Lando Sevone in Vonezza. Together they quietly fix prices along the post road.
- wife Fliscetta Lirrani, 37, trade 1, in bed 12788220 in Tindara, Venara
- brother Divan Flonevani, 31, trade 1, in bed 696506 in Dondia, Vorescento
- sister Flavina Flonevani, 37, trade 1, in bed 7061484 in Lelezza, Sinezza
- partner Liscetta Lelelli, 32, trade 1, in bed 138168 in Flesinento, Vorescento
- partner Cerina Flevandelli, 35, trade 1, in bed 4505389 in Lindento, Cerara
- partner Lando Sevone, 29, trade 1, in bed 8908915 in Vonezza, Lissona

# Empire of Binezza
5861270 of 5861270 in 14 rows (12053256250411567116)
1. Vorescento: 440694 of 440694
Grown from the seed "1".
folk 1 5861270
trade 1 5861270

# Empire of Binezza › Sinezza
506803 of 506803 in 94 rows (15516811066105083874)
1. Mondezza: 41636 of 41636
A land of black pine and early snow.
folk 1 506803
trade 1 506803

# Empire of Binezza › Sinezza › Flassento
17818 of 17818 in 109 rows (11822731069177917655)
1. Crooked Yard: 155 of 155
Built around a well with stairs in it.
folk 1 17818
trade 1 17818

# Empire of Binezza › Sinezza › Flassento › Trade 1s Row
248 of 248 in 93 rows (5101022310384293282)
1. Visselli, trade 1: 2 of 2
The upper floors almost touch.
folk 1 248
trade 1 248

# Empire of Binezza › Sinezza › Flassento › Trade 1s Row › No. 5
4 of 4 in 4 rows (4081536644445156546)
1. Tescina Disselli, 56, trade 1 (head): 1 of 1

# Empire of Binezza › Sinezza › Flassento › Trade 1s Row › No. 5 › Sendina Disselli
Sendina Disselli (8.6.36.5.4)
An apprentice trade 1 of the folk 1, aged 18, who lives at No. 5 Trade 1s Row, Flassento, Sinezza, with her mother Tescina and father Bono.
Sendina has a burn on one wrist in the shape of a key, and cannot leave a knot untied. She wants to finish a wall that her grandfather began. Secretly, she writes the rude verses that the whole town sings.
In trouble, she would run to her uncle Serrino in Flinona. Sendina is in business with Rolan Rivonone in Cenezza, Tirro Flevone in Cirrezza and Flara Rerari in Marezza. Together they own a set of tools that travels between them.
- mother Tescina Disselli, 56, trade 1, in bed 6394122 in Flassento, Sinezza
- father Bono Sivesco, 57, trade 1, in bed 6394123 in Flassento, Sinezza
- brother Missan Disselli, 14, apprentice trade 1, in bed 6394124 in Flassento, Sinezza
- partner Rolan Rivonone, 12, apprentice trade 1, in bed 972310 in Cenezza, Salona
- partner Tirro Flevone, 18, left-handed apprentice trade 1, in bed 3199886 in Cirrezza, Flererrara
- partner Flara Rerari, 16, apprentice trade 1, in bed 10466510 in Marezza, Livia
- uncle Serrino Disselli, 43, trade 1, in bed 847003 in Flinona, Vorescento
- aunt Flivia Sivesco, 44, trade 1, in bed 231162 in Morrona, Vorescento
- cousin Biscan Randelli, 13, apprentice trade 1, in bed 847004 in Flinona, Vorescento
- cousin Ronda Randelli, 15, apprentice trade 1, in bed 847005 in Flinona, Vorescento
- cousin Vando Randelli, 19, apprentice trade 1, in bed 847006 in Flinona, Vorescento
- cousin Vovina Sivesco, 14, apprentice trade 1, in bed 231164 in Morrona, Vorescento
- cousin Lonia Sivesco, 15, apprentice trade 1, in bed 231165 in Morrona, Vorescento
- cousin Miscina Sivesco, 17, apprentice trade 1, in bed 231166 in Morrona, Vorescento

# Empire of Binezza
586128 of 5861270 in 14 rows (678501529534349677)
1. Vorescento: 45161 of 440694
Grown from the seed "1".
folk 1 586128
trade 1 586128

# Empire of Binezza › Cerara
43458 of 407637 in 76 rows (11720238526735167135)
1. Cendento: 3381 of 29339
A land of cliffs, gulls and wrecks.
folk 1 43458
trade 1 43458

# Empire of Binezza › Cerara › Cendento
3381 of 29339 in 151 rows (7193958927720640309)
1. Varresco Close: 14 of 205
Built along a canal that was never finished.
folk 1 3381
trade 1 3381

# Empire of Binezza › Cerara › Cendento › Bevone Alley
33 of 305 in 113 rows (5414408991603552523)
1. Vavivesco, trade 1: 1 of 2
The lamplighter goes through it at a run.
folk 1 33
trade 1 33

# Empire of Binezza › Cerara › Cendento › Bevone Alley › No. 108
1 of 3 in 3 rows (8518345836822032055)
3. Dascina Rirrani, 18, left-handed apprentice trade 1 (child): 1 of 1

# Empire of Binezza › Cerara › Cendento › Bevone Alley › No. 108 › Dascina Rirrani
Dascina Rirrani (5.1.42.108.3)
A left-handed apprentice trade 1 of the folk 1, aged 18, who lives at No. 108 Bevone Alley, Cendento, Cerara, with her mother Dalina and father Vinan.
Dascina has a white streak above one ear, and forgets every name but no face. She wants to lose a follower in a green cloak. Secretly, she belongs to a forbidden choir.
In trouble, she would run to her aunt Flissina in Bavara. Dascina is in business with Cindina Lirrani in Loscezza and Movino Flascone in Divalona. Together they are saving for a stall, and have eleven pennies.
- mother Dalina Rirrani, 40, trade 1, in bed 4127322 in Cendento, Cerara
- father Vinan Missone, 48, trade 1, in bed 4127323 in Cendento, Cerara
- partner Cindina Lirrani, 12, apprentice trade 1, in bed 7512656 in Loscezza, Tenona
- partner Movino Flascone, 19, apprentice trade 1, in bed 12456902 in Divalona, Venara
- aunt Flissina Rirrani, 48, trade 1, in bed 10193520 in Bavara, Livia
- aunt Lassia Missone, 52, trade 1, in bed 7956612 in Sarirria, Tenona
- aunt Rilina Missone, 42, left-handed trade 1, in bed 11984184 in Rascezza, Venara
- cousin Tena Rirrani, 16, left-handed apprentice trade 1, in bed 10193522 in Bavara, Livia
- cousin Sirretta Rirrani, 13, apprentice trade 1, in bed 10193523 in Bavara, Livia
- cousin Virrino Missone, 14, apprentice trade 1, in bed 7956614 in Sarirria, Tenona
- cousin Lendia Missone, 19, apprentice trade 1, in bed 7956615 in Sarirria, Tenona
- cousin Ronetta Missone, 13, apprentice trade 1, in bed 7956616 in Sarirria, Tenona
