# Empire of Patlitlan › Rhatwy › Tlemmal › Shrine Yard › No. 1 › Tenog Terotlyn
Tenog Terotlyn (1.1.1.1.1)
A witch of the Giants, aged 38, who lives at No. 1 Shrine Yard, Tlemmal, Rhatwy, with his wife Rhyneth and a child.
Tenog has a sneeze that is famous locally, and counts things under his breath. He wants a translator for a letter he found in a fish. Secretly, he lied to the census taker about one thing.
He has a brother Llaran in Llathaig. They are still arguing over their mother's clock. Tenog is in business with Zuatlitl Cictec in Tlomitlan. Together they have a customer whom none of them has ever seen.
- wife Rhyneth Rhyddard, 53, farmer, in bed 1 in Tlemmal, Rhatwy
- daughter Gwatys Terotlyn, 17, apprentice witch, in bed 2 in Tlemmal, Rhatwy
- brother Llaran Terotlyn, 56, witch, in bed 3219642 in Llathaig, Madynmor
- partner Zuatlitl Cictec, 57, left-handed witch, in bed 6583897 in Tlomitlan, Monepec
- niece Rhyleth Terotlyn, 15, apprentice spy, in bed 3219644 in Llathaig, Madynmor
- nephew Tethan Terotlyn, 19, apprentice farmer, in bed 3219645 in Llathaig, Madynmor

# Empire of Patlitlan › Cuaxitlan › Tetwy › Old Street › No. 25 › Chinitl Chuatlotl
Chinitl Chuatlotl (12.120.19.25.1)
A farmer of the Élves, aged 31, who lives at No. 25 Old Street, Tetwy, Cuaxitlan.
Chinitl has a white streak above one ear, and trusts strangers more than friends. She wants passage on any ship at all. Secretly, she has a pardon, signed and blank.
She has a sister Machitl in Yachitlan, a sister Xuatlitl in Brairerwy and a sister Tuacha in Tlecmal. They have not spoken since the funeral. Chinitl is in business with Cila Tolahu in Meyalco, Rhyran Rhethellan in Delaig and Zatlil Toximahu in Xixalco. Together they supply a monastery that pays in prophecies.
- sister Machitl Chuatlotl, 34, farmer, in bed 483943 in Yachitlan, Rhatwy
- sister Xuatlitl Chuatlotl, 21, witch, in bed 6546850 in Brairerwy, Monepec
- sister Tuacha Chuatlotl, 28, witch, in bed 9304939 in Tlecmal, Peyalco
- partner Cila Tolahu, 29, farmer, in bed 422815 in Meyalco, Rhatwy
- partner Rhyran Rhethellan, 34, farmer, in bed 4173150 in Delaig, Tavaig
- partner Zatlil Toximahu, 37, farmer, in bed 8459166 in Xixalco, Zecpan

# Empire of Patlitlan
5329361 of 5329361 in 12 rows (3359299948291935775)
1. Rhatwy: 426348 of 426348
Grown from the seed "Old Moon ☾".
Élves 3045348, Giants 2284013
farmer 3426018, witch 1522677, spy 380666

# Empire of Patlitlan › Monepec
627687 of 627687 in 116 rows (6354060357467517559)
1. Poyexmal: 40441 of 40441
A land of terraced hills and slow rivers.
Élves 591782, Giants 35905
farmer 350285, witch 221820, spy 55582

# Empire of Patlitlan › Monepec › Tluamepec
24031 of 24031 in 133 rows (1284678087196060400)
1. Kettle Steps: 223 of 223
Built around the feet of a fallen statue. Known for its spies.
Élves 23907, Giants 124
farmer 18008, witch 3853, spy 2170

# Empire of Patlitlan › Monepec › Tluamepec › Vine Street
287 of 287 in 105 rows (3173386059379545135)
1. Pomoma, farmer: 2 of 2
The lamplighter goes through it at a run. Known for its spies.
Élves 287
farmer 171, witch 83, spy 33

# Empire of Patlitlan › Monepec › Tluamepec › Vine Street › No. 62
3 of 3 in 3 rows (13582466274015289480)
1. Tamoc Paltec, 52, witch (head): 1 of 1

# Empire of Patlitlan › Monepec › Tluamepec › Vine Street › No. 62 › Tlimil Paltec
Tlimil Paltec (8.5.64.62.2)
An apprentice witch of the Élves, aged 17, who lives at No. 62 Vine Street, Tluamepec, Monepec, with his father Tamoc.
Tlimil has a white streak above one ear, and never says goodbye, just leaves. He wants to find the door that his key fits. Secretly, he moved a boundary stone, and moves it a little every year.
In trouble, he would run to his uncle Potlil in Gaidwy. Tlimil is in business with Brelyn Mythellan in Llaidwy and Cimitl Tluanahu in Tolpan. Together they sell the sweepings of their workshops.
- father Tamoc Paltec, 52, witch, in bed 5813910 in Tluamepec, Monepec
- sister Cochin Paltec, 14, left-handed apprentice witch, in bed 5813912 in Tluamepec, Monepec
- partner Brelyn Mythellan, 19, left-handed apprentice witch, in bed 1001084 in Llaidwy, Tairenaig
- partner Cimitl Tluanahu, 18, apprentice witch, in bed 8557976 in Tolpan, Zecpan
- uncle Potlil Paltec, 41, witch, in bed 8216718 in Gaidwy, Zecpan
- aunt Xetlitl Paltec, 45, farmer, in bed 11381893 in Puatlalco, Cuaxitlan
- cousin Timil Paltec, 17, apprentice witch, in bed 8216720 in Gaidwy, Zecpan
- cousin Chualitl Paltec, 18, apprentice farmer, in bed 8216721 in Gaidwy, Zecpan
- cousin Xelil Paltec, 12, apprentice farmer, in bed 8216722 in Gaidwy, Zecpan
- cousin Cuamatl Minotl, 16, apprentice farmer, in bed 11381894 in Puatlalco, Cuaxitlan
- cousin Zuaxitl Minotl, 14, apprentice farmer, in bed 11381895 in Puatlalco, Cuaxitlan

# Empire of Patlitlan
38065 of 5329361 in 12 rows (8370815048561007837)
1. Rhatwy: 4331 of 426348
Grown from the seed "Old Moon ☾".
Élves 21752, Giants 16313
spy 38065

# Empire of Patlitlan › Madynmor
4872 of 568473 in 105 rows (6533166653054182706)
1. Brylennick: 438 of 43286
A land of reed beds and herons.
Giants 3859, Élves 1013
spy 4872

# Empire of Patlitlan › Madynmor › Braithaig
28 of 2564 in 27 rows (13802315447112286511)
3. Hare Alley: 1 of 89
Built on seven hills, five of them artificial. Known for its spies.
Giants 27, Élves 1
spy 28

# Empire of Patlitlan › Madynmor › Braithaig › Spies Alley
1 of 149 in 56 rows (6886416227837314905)
15. Pothellan, spy: 1 of 2
Every door is painted the same blue. Known for its spies.
Giants 1
spy 1

# Empire of Patlitlan › Madynmor › Braithaig › Spies Alley › No. 15
1 of 2 in 2 rows (4375059151427602691)
1. Breddog Pothellan, 36, left-handed spy (head): 1 of 1

# Empire of Patlitlan › Madynmor › Braithaig › Spies Alley › No. 15 › Breddog Pothellan
Breddog Pothellan (4.67.14.15.1)
A left-handed spy of the Giants, aged 36, who lives at No. 15 Spies Alley, Braithaig, Madynmor, with his wife Llyvwen.
Breddog has very clean hands, and is always eating something. He wants to have a street named after a certain dog. Secretly, he forged the town's charter, after spilling soup on it.
He has a sister Caidys in Gwoddach and a brother Gwevoc in Minalco. They send one dreadful vase back and forth as a gift. Breddog is in business with Merys Gonlyn in Chetmal and Tedwen Rhotanick in Colalco. Together they own a barge that is three weeks overdue.
- wife Llyvwen Corlyn, 26, spy, in bed 3380527 in Braithaig, Madynmor
- sister Caidys Pothellan, 30, witch, in bed 1400953 in Gwoddach, Tairenaig
- brother Gwevoc Pothellan, 23, witch, in bed 8297766 in Minalco, Zecpan
- partner Merys Gonlyn, 29, spy, in bed 374588 in Chetmal, Rhatwy
- partner Tedwen Rhotanick, 21, spy, in bed 7528603 in Colalco, Tocuanitlan
