# Empire of Woramfen › Pemamiri › Rawehako › Willow Gate › No. 1 › Kolua Maikehu
Kolua Maikehu (1.1.1.1.1)
A left-handed weaver of the Khazut, aged 39, who lives at No. 1 Willow Gate, Rawehako, Pemamiri, with her husband Momeo and a child.
Kolua has a dimple that gets her out of things, and asks after your mother by name. She wants proof that the weights in the market are false. Secretly, she is terrified of geese.
She has a brother Memeo in Nomaikiri and a brother Nainano in Tharinien. They take turns to house an immortal parrot. Kolua is in business with Firas Cilune in Delmere and Suzah Nisufani in Ganethille. Together they have a customer whom none of them has ever seen.
- husband Momeo Pelanga, 51, weaver, in bed 1 in Rawehako, Pemamiri
- daughter Kaikili Maikehu, 18, apprentice weaver, in bed 2 in Rawehako, Pemamiri
- brother Memeo Maikehu, 50, carter, in bed 1434793 in Nomaikiri, Wonwold
- brother Nainano Maikehu, 56, farmer, in bed 7233475 in Tharinien, Thetithien
- partner Firas Cilune, 52, weaver, in bed 4417603 in Delmere, Mufan
- partner Suzah Nisufani, 38, weaver, in bed 7454154 in Ganethille, Caenaenille
- nephew Tuhu Wumoro, 12, apprentice weaver, in bed 1434794 in Nomaikiri, Wonwold
- nephew Tainano Rakoro, 14, left-handed apprentice carter, in bed 7233476 in Tharinien, Thetithien

# Empire of Woramfen › Bravezhovo › Pevimwold › Winter Lane › No. 12 › Cralla Crerwick
Cralla Crerwick (11.102.18.12.5)
A left-handed apprentice miner of the Vessari, aged 19, who lives at No. 12 Winter Lane, Pevimwold, Bravezhovo, with her father Twevard and mother Fannie.
Cralla has a head of height on everyone else, and laughs only at her own misfortunes. She wants proof that the weights in the market are false. Secretly, she cannot read, and has bluffed for years.
In trouble, she would run to her uncle Ballam in Twedmere. Cralla is in business with Pailani Nuwaki in Holapa, Mufir Midufari in Tharond and Giathion Nithith in Vavalas. Together they have entered the guild's contest under a false name.
- father Twevard Crerwick, 38, farmer, in bed 11674680 in Pevimwold, Bravezhovo
- mother Fannie Fadley, 38, left-handed farmer, in bed 11674681 in Pevimwold, Bravezhovo
- sister Medlie Crerwick, 12, apprentice farmer, in bed 11674682 in Pevimwold, Bravezhovo
- sister Temba Crerwick, 16, left-handed apprentice farmer, in bed 11674683 in Pevimwold, Bravezhovo
- partner Pailani Nuwaki, 13, apprentice miner, in bed 329114 in Holapa, Pemamiri
- partner Mufir Midufari, 18, apprentice miner, in bed 3513135 in Tharond, Viarond
- partner Giathion Nithith, 19, apprentice miner, in bed 7643457 in Vavalas, Caenaenille
- uncle Ballam Crerwick, 43, miner, in bed 695676 in Twedmere, Pemamiri
- aunt Weny Crerwick, 51, weaver, in bed 4722349 in Bodwold, Didham
- aunt Hollet Crerwick, 55, carter, in bed 8414077 in Cralham, Fufiya
- uncle Dimbock Fadley, 47, miner, in bed 699048 in Fodham, Pemamiri
- aunt Twimbet Fadley, 51, weaver, in bed 4590613 in Hodham, Mufan
- uncle Bovin Fadley, 54, miner, in bed 8411496 in Cralham, Fufiya
- cousin Hevard Crerwick, 16, apprentice miner, in bed 695678 in Twedmere, Pemamiri
- cousin Wembam Crerwick, 14, apprentice miner, in bed 695679 in Twedmere, Pemamiri
- cousin Holy Wodby, 15, apprentice weaver, in bed 4722350 in Bodwold, Didham
- cousin Ponnam Wodby, 17, apprentice fisher, in bed 4722351 in Bodwold, Didham
- cousin Mirrie Cranedby, 12, apprentice brewer, in bed 8414078 in Cralham, Fufiya
- cousin Pavard Fidwell, 18, apprentice weaver, in bed 4590614 in Hodham, Mufan

# Empire of Woramfen
5350891 of 5350891 in 11 rows (17846520221399876525)
1. Pemamiri: 406404 of 406404
Grown from the seed "nowhere".
Vessari 1498247, Orrow 1284212, Khazut 1070184, Marsh Folk 856145, Ilune 642103
farmer 1185441, weaver 996084, fisher 823217, carter 666819, miner 526851, brewer 403366, smith 296350, midwife 205800, scribe 131716, beekeeper 74076, mapmaker 32925, bell founder 8246

# Empire of Woramfen › Thetithien
731521 of 731521 in 135 rows (1455118613037196450)
1. Moskograd: 52388 of 52388
A land of limestone, hollow with caves. Known for its mapmakers.
Orrow 425301, Ilune 120340, Vessari 100044, Marsh Folk 49798, Khazut 36038
weaver 159799, farmer 132684, fisher 109275, carter 81743, miner 56476, brewer 51431, smith 50016, midwife 40713, scribe 23525, beekeeper 15569, mapmaker 8334, bell founder 1956

# Empire of Woramfen › Thetithien › Moskograd
52388 of 52388 in 215 rows (17248558892044647816)
1. Kaikanga Row: 344 of 344
Built at the last ford before the hills. Known for its scribes.
Orrow 30281, Khazut 12874, Ilune 8931, Vessari 222, Marsh Folk 80
fisher 11144, weaver 11076, carter 8203, farmer 6514, brewer 5078, miner 3990, smith 2514, scribe 1991, midwife 1443, beekeeper 260, mapmaker 150, bell founder 25

# Empire of Woramfen › Thetithien › Moskograd › Bridge Lane
331 of 331 in 120 rows (705658360786131045)
1. Brorar, brewer: 2 of 2
Cats sit on every sill. Known for its fishers.
Orrow 263, Ilune 65, Khazut 3
fisher 93, weaver 72, farmer 71, miner 29, brewer 26, smith 18, scribe 14, carter 4, beekeeper 3, bell founder 1

# Empire of Woramfen › Thetithien › Moskograd › Bridge Lane › No. 70
3 of 3 in 3 rows (6080376997814362666)
1. Kevek Reskar, 51, beekeeper (head): 1 of 1

# Empire of Woramfen › Thetithien › Moskograd › Bridge Lane › No. 70 › Kerko Reskar
Kerko Reskar (7.1.137.70.2)
An apprentice beekeeper of the Ilune, aged 14, who lives at No. 70 Bridge Lane, Moskograd, Thetithien, with his father Kevek.
Kerko has a scarf in every weather, and cannot pass a puddle without looking in. He wants to prove that the town's well is getting deeper. Secretly, he moved a boundary stone, and moves it a little every year.
In trouble, he would run to his uncle Slolek in Bredovo. Kerko is in business with Dralana Drezazhinsk in Dodidford. Together they plan to run away to the capital and undercut everyone.
- father Kevek Reskar, 51, beekeeper, in bed 5837304 in Moskograd, Thetithien
- brother Sladek Reskar, 18, apprentice miner, in bed 5837306 in Moskograd, Thetithien
- partner Dralana Drezazhinsk, 15, apprentice beekeeper, in bed 10654346 in Dodidford, Bravezhovo
- uncle Slolek Reskar, 56, carter, in bed 9167280 in Bredovo, Rerin
- aunt Lavena Reskar, 42, weaver, in bed 10189597 in Zadkand, Rerin
- cousin Vinko Reskar, 12, apprentice smith, in bed 9167282 in Bredovo, Rerin
- cousin Drozko Reskar, 19, apprentice weaver, in bed 9167283 in Bredovo, Rerin
- cousin Lilko Draninsk, 18, apprentice weaver, in bed 10189598 in Zadkand, Rerin
- cousin Rizhan Draninsk, 15, apprentice fisher, in bed 10189599 in Zadkand, Rerin

# Empire of Woramfen
828 of 5350891 in 11 rows (6188068319852178567)
1. Pemamiri: 26 of 406404
Grown from the seed "nowhere".
Vessari 232, Orrow 192, Khazut 162, Marsh Folk 131, Ilune 111
bell founder 828

# Empire of Woramfen › Didham
49 of 487656 in 90 rows (10281829363139603027)
1. Bodwold: 3 of 34083
A land of limestone, hollow with caves. Known for its weavers.
Ilune 17, Vessari 16, Orrow 12, Marsh Folk 3, Khazut 1
bell founder 49

# Empire of Woramfen › Didham › Raelendalas
2 of 2065 in 23 rows (1646500413910419730)
21. Lime Rise: 2 of 141
Built where three roads disagree. Known for its bell founders.
Ilune 2
bell founder 2

# Empire of Woramfen › Didham › Raelendalas › Lime Rise
2 of 141 in 49 rows (15817800718852170514)
21. Razhar, bell founder: 1 of 6
The lamplighter goes through it at a run. Known for its bell founders.
Ilune 2
bell founder 2

# Empire of Woramfen › Didham › Raelendalas › Lime Rise › No. 23
1 of 2 in 2 rows (18189963836918220488)
1. Drozhomir Slovinsk, 32, left-handed bell founder (head): 1 of 1

# Empire of Woramfen › Didham › Raelendalas › Lime Rise › No. 23 › Drozhomir Slovinsk
Drozhomir Slovinsk (6.69.21.23.1)
A left-handed bell founder of the Ilune, aged 32, who lives at No. 23 Lime Rise, Raelendalas, Didham, with his wife Stanena.
Drozhomir has a sunburn shaped like a window, and leaves the last bite of every meal for luck. He wants to be in a song. Secretly, he once saw the heir to the throne, working in a kitchen.
He has a brother Vidomir in Liskovo. They all claim to have been the favorite. Drozhomir is in business with Twavock Crimwick in Tuhapa and Paddet Tworby in Gaeviavoth. Together they bought a mule, and cannot agree whose it is.
- wife Stanena Zolovic, 26, scribe, in bed 5678509 in Raelendalas, Didham
- brother Vidomir Slovinsk, 23, weaver, in bed 9279462 in Liskovo, Rerin
- partner Twavock Crimwick, 37, bell founder, in bed 7961658 in Tuhapa, Fufiya
- partner Paddet Tworby, 36, left-handed bell founder, in bed 11259841 in Gaeviavoth, Bravezhovo
