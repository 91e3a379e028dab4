raised 0: no room
raised 1: rows 2, raised 1, area 138871, digest 16035461
raised 2: rows 4, raised 2, area 30714, digest 778765211
raised 3: rows 3, raised 0, area 251608, digest 491055811
raised 4: rows 3, raised 2, area 138054, digest 376003171
raised 5: no room
raised 6: rows 3, raised 2, area 68033, digest 165579247
raised 7: mark 6 too thin
raised 8: rows 4, raised 0, area 93668, digest 921590621
raised 9: rows 6, raised 1, area 436697, digest 53270388
raised 10: rows 4, raised 2, area 231538, digest 498344436
raised 11: rows 3, raised 2, area 250504, digest 583214348
raised 12: mark 2 too thin
raised 13: rows 3, raised 1, area 83569, digest 153124631
raised 14: mark 9 too thin
raised 15: rows 2, raised 1, area 129315, digest 487979962
raised 16: no room
raised 17: rows 3, raised 1, area 63992, digest 859368565
raised 18: rows 4, raised 0, area 316292, digest 163037354
raised 19: rows 3, raised 2, area 196894, digest 3015956
raised 20: rows 4, raised 1, area 122897, digest 739212985
raised 21: mark 0 too thin
raised 22: rows 3, raised 3, area 169190, digest 974644017
raised 23: rows 2, raised 1, area 74788, digest 807861056
raised 24: rows 3, raised 1, area 110138, digest 634000149
raised 25: rows 3, raised 0, area 120022, digest 550634341
raised 26: rows 1, raised 0, area 14805, digest 102192014
raised 27: rows 4, raised 4, area 161847, digest 941996691
raised 28: rows 4, raised 1, area 408045, digest 499536274
raised 29: rows 2, raised 1, area 48707, digest 131049699
raised 30: rows 3, raised 0, area 96881, digest 559126575
raised 31: rows 2, raised 0, area 97506, digest 285611542
raised 32: rows 3, raised 0, area 189055, digest 645839402
raised 33: rows 2, raised 0, area 31204, digest 639347349
raised 34: rows 3, raised 0, area 55983, digest 942704449
raised 35: rows 2, raised 0, area 101780, digest 500380487
raised 36: rows 4, raised 0, area 233350, digest 606642879
raised 37: no room
raised 38: rows 2, raised 1, area 52325, digest 350788909
raised 39: rows 3, raised 0, area 134460, digest 108546065
raised 40: rows 2, raised 1, area 35735, digest 460743361
raised 41: mark 2 too thin
raised 42: rows 3, raised 3, area 82568, digest 357069472
raised 43: no room
raised 44: rows 3, raised 1, area 16758, digest 925801589
raised 45: no room
raised 46: rows 3, raised 0, area 35208, digest 666276756
raised 47: rows 3, raised 0, area 267100, digest 249893026
raised 48: rows 3, raised 0, area 365712, digest 597578916
raised 49: no room
raised 50: rows 5, raised 4, area 87947, digest 116515152
raised 51: rows 2, raised 1, area 68701, digest 814042623
raised 52: rows 4, raised 3, area 354701, digest 557549725
raised 53: rows 2, raised 0, area 50448, digest 496814113
raised 54: mark 6 too thin
raised 55: rows 6, raised 2, area 168802, digest 589085659
raised 56: rows 3, raised 0, area 43049, digest 759059882
raised 57: rows 3, raised 1, area 143510, digest 214850187
raised 58: no room
raised 59: no room
raised 60: no room
raised 61: no room
raised 62: mark 7 too thin
raised 63: mark 4 too thin
raised 64: rows 4, raised 0, area 162897, digest 515543998
raised 65: rows 4, raised 1, area 105434, digest 764734888
raised 66: rows 3, raised 4, area 88146, digest 947820135
raised 67: rows 4, raised 1, area 138897, digest 357208132
raised 68: no room
raised 69: no room
raised 70: rows 4, raised 1, area 227710, digest 693486198
raised 71: rows 3, raised 1, area 192407, digest 755611337
raised 72: rows 3, raised 0, area 128509, digest 853561353
raised 73: rows 3, raised 0, area 25413, digest 762349418
raised 74: no room
raised 75: rows 1, raised 0, area 73459, digest 808998483
raised 76: rows 4, raised 0, area 302754, digest 566475843
raised 77: rows 2, raised 0, area 125634, digest 730286579
raised 78: mark 4 too thin
raised 79: rows 4, raised 3, area 157196, digest 115222510
raised 80: no room
raised 81: rows 4, raised 1, area 51831, digest 732871189
raised 82: rows 3, raised 0, area 52261, digest 962370351
raised 83: rows 4, raised 2, area 111420, digest 737505487
raised 84: no room
raised 85: rows 3, raised 2, area 135537, digest 251736158
raised 86: rows 3, raised 2, area 170028, digest 836949914
raised 87: no room
raised 88: mark 2 too thin
raised 89: mark 1 too thin
raised 90: rows 2, raised 0, area 131163, digest 205870781
raised 91: rows 4, raised 1, area 174571, digest 284319094
raised 92: rows 3, raised 1, area 88932, digest 623931013
raised 93: rows 4, raised 2, area 172046, digest 671056043
raised 94: no room
raised 95: rows 3, raised 0, area 105875, digest 626525245
raised 96: rows 3, raised 2, area 57988, digest 877894960
raised 97: rows 2, raised 0, area 12942, digest 85277093
raised 98: rows 2, raised 1, area 106975, digest 740680600
raised 99: no room
raised 100: rows 2, raised 1, area 66922, digest 524998103
raised 101: no room
raised 102: no room
raised 103: rows 3, raised 0, area 65078, digest 868167790
raised 104: rows 2, raised 1, area 158886, digest 827553049
raised 105: rows 3, raised 1, area 10960, digest 475390770
raised 106: rows 3, raised 0, area 51443, digest 40688235
raised 107: rows 2, raised 1, area 39518, digest 188906798
raised 108: rows 1, raised 0, area 177946, digest 764720593
raised 109: rows 3, raised 1, area 59670, digest 502769139
raised 110: rows 2, raised 0, area 123427, digest 812235711
raised 111: rows 2, raised 0, area 90584, digest 67572014
raised 112: rows 3, raised 1, area 45088, digest 238984128
raised 113: rows 3, raised 0, area 39172, digest 84337744
raised 114: rows 4, raised 2, area 73632, digest 910567621
raised 115: rows 2, raised 0, area 70444, digest 42233915
raised 116: rows 3, raised 3, area 72729, digest 365992888
raised 117: rows 4, raised 1, area 119258, digest 751826437
raised 118: mark 2 too thin
raised 119: rows 4, raised 0, area 93887, digest 176344569
raised 120: rows 4, raised 0, area 64132, digest 517049629
raised 121: rows 2, raised 0, area 19720, digest 62120119
raised 122: rows 4, raised 1, area 93905, digest 810856525
raised 123: rows 3, raised 1, area 76577, digest 749490146
raised 124: no room
raised 125: rows 6, raised 7, area 220317, digest 574108082
raised 126: rows 2, raised 1, area 132078, digest 598503524
raised 127: rows 2, raised 0, area 100887, digest 987487777
raised 128: no room
raised 129: mark 4 too thin
raised 130: rows 3, raised 0, area 207794, digest 474856942
raised 131: rows 2, raised 1, area 32472, digest 261016995
raised 132: no room
raised 133: rows 3, raised 2, area 95058, digest 153500219
raised 134: rows 2, raised 0, area 57900, digest 85517377
raised 135: rows 3, raised 0, area 276819, digest 675949676
raised 136: no room
raised 137: rows 4, raised 2, area 167073, digest 930038317
raised 138: rows 3, raised 2, area 59076, digest 537771604
raised 139: rows 5, raised 0, area 173992, digest 884809324
raised 140: rows 3, raised 0, area 199714, digest 254201091
raised 141: rows 3, raised 3, area 61619, digest 838482183
raised 142: rows 3, raised 4, area 173975, digest 89857276
raised 143: rows 3, raised 3, area 44621, digest 432082357
raised 144: rows 3, raised 0, area 481267, digest 636658818
raised 145: rows 2, raised 0, area 88227, digest 527969043
raised 146: rows 3, raised 1, area 40100, digest 513404589
raised 147: no room
raised 148: no room
raised 149: rows 3, raised 2, area 165315, digest 140738922
raised 150: rows 3, raised 1, area 1348, digest 183529159
raised 151: rows 4, raised 4, area 312643, digest 762496551
raised 152: mark 5 too thin
raised 153: no room
raised 154: rows 4, raised 2, area 61107, digest 276280133
raised 155: rows 3, raised 1, area 185592, digest 957200876
raised 156: rows 2, raised 1, area 91435, digest 433245385
raised 157: mark 7 too thin
raised 158: no room
raised 159: rows 4, raised 3, area 73651, digest 949138817
raised 160: rows 2, raised 0, area 52350, digest 313879966
raised 161: rows 3, raised 0, area 223780, digest 742309840
raised 162: rows 3, raised 1, area 165383, digest 687795958
raised 163: rows 3, raised 0, area 109980, digest 262461425
raised 164: rows 2, raised 2, area 72893, digest 195295517
raised 165: rows 3, raised 0, area 13022, digest 329788290
raised 166: rows 4, raised 3, area 154395, digest 522585156
raised 167: no room
raised 168: no room
raised 169: rows 4, raised 3, area 177756, digest 134116100
raised 170: mark 7 too thin
raised 171: rows 1, raised 0, area 30076, digest 799951513
raised 172: rows 2, raised 0, area 81390, digest 444347627
raised 173: rows 3, raised 1, area 99366, digest 482311106
raised 174: rows 3, raised 4, area 130994, digest 412612856
raised 175: no room
raised 176: no room
raised 177: rows 1, raised 0, area 439233, digest 187405455
raised 178: rows 4, raised 2, area 156995, digest 567227858
raised 179: rows 3, raised 0, area 113569, digest 772383238
raised 180: rows 3, raised 1, area 51865, digest 78942804
raised 181: rows 2, raised 0, area 128918, digest 641354592
raised 182: no room
raised 183: rows 2, raised 0, area 171411, digest 547342425
raised 184: rows 2, raised 2, area 84145, digest 347025825
raised 185: rows 3, raised 1, area 84686, digest 472719780
raised 186: rows 3, raised 3, area 75801, digest 842574110
raised 187: no room
raised 188: rows 3, raised 7, area 47163, digest 538624440
raised 189: rows 2, raised 0, area 180320, digest 816039592
raised 190: no room
raised 191: rows 3, raised 0, area 138204, digest 57222374
raised 192: rows 2, raised 0, area 308758, digest 57808948
raised 193: rows 2, raised 1, area 111597, digest 436492428
raised 194: no room
raised 195: rows 4, raised 3, area 119259, digest 884570578
raised 196: rows 3, raised 2, area 69319, digest 266115040
raised 197: rows 4, raised 5, area 88231, digest 741811906
raised 198: rows 5, raised 1, area 152864, digest 31064317
raised 199: rows 5, raised 2, area 157545, digest 117740394
raised 200: rows 3, raised 2, area 214653, digest 693211490
raised 201: no room
raised 202: rows 2, raised 0, area 336940, digest 738803579
raised 203: rows 2, raised 0, area 46344, digest 147002476
raised 204: rows 3, raised 2, area 209598, digest 719489530
raised 205: no room
raised 206: rows 4, raised 4, area 73435, digest 75894572
raised 207: rows 2, raised 0, area 298870, digest 761063126
raised 208: rows 3, raised 2, area 113570, digest 578453627
raised 209: rows 4, raised 1, area 77056, digest 971241294
raised 210: mark 1 too thin
raised 211: rows 4, raised 0, area 305324, digest 731807877
raised 212: rows 5, raised 3, area 117624, digest 12613651
raised 213: rows 3, raised 6, area 123507, digest 187196971
raised 214: no room
raised 215: rows 3, raised 1, area 93311, digest 319945778
raised 216: rows 3, raised 3, area 59451, digest 784081039
raised 217: rows 4, raised 1, area 228340, digest 589340536
raised 218: no room
raised 219: rows 2, raised 0, area 300750, digest 680848932
raised 220: no room
raised 221: mark 2 too thin
raised 222: rows 5, raised 1, area 39165, digest 158982590
raised 223: rows 3, raised 0, area 122814, digest 718997071
raised 224: mark 0 too thin
raised 225: rows 4, raised 1, area 78546, digest 807995783
raised 226: rows 2, raised 0, area 97207, digest 908858294
raised 227: rows 3, raised 1, area 58603, digest 332759556
raised 228: no room
raised 229: no room
raised 230: no room
raised 231: mark 1 too thin
raised 232: rows 3, raised 0, area 246123, digest 484189968
raised 233: rows 2, raised 0, area 47820, digest 780228149
raised 234: rows 5, raised 2, area 246200, digest 418167443
raised 235: rows 3, raised 0, area 50099, digest 500013676
raised 236: no room
raised 237: rows 3, raised 1, area 24288, digest 491315949
raised 238: rows 2, raised 0, area 125887, digest 684455259
raised 239: rows 4, raised 2, area 239658, digest 428744567
raised 240: rows 2, raised 0, area 134056, digest 855661610
raised 241: rows 4, raised 3, area 93756, digest 880047827
raised 242: rows 3, raised 3, area 113301, digest 153958418
raised 243: rows 5, raised 1, area 185626, digest 697193189
raised 244: rows 2, raised 0, area 85376, digest 565879625
raised 245: rows 2, raised 0, area 225120, digest 934647516
raised 246: rows 3, raised 2, area 216603, digest 24140478
raised 247: rows 4, raised 2, area 67243, digest 520836349
raised 248: rows 3, raised 1, area 55487, digest 954037591
raised 249: rows 3, raised 0, area 240163, digest 860802968
raised 250: mark 1 too thin
raised 251: no room
raised 252: rows 4, raised 1, area 59441, digest 97364062
raised 253: no room
raised 254: no room
raised 255: rows 2, raised 1, area 107744, digest 272061284
raised 256: rows 3, raised 3, area 26085, digest 854500544
raised 257: no room
raised 258: rows 4, raised 2, area 178763, digest 262062247
raised 259: mark 1 too thin
raised 260: rows 3, raised 1, area 27618, digest 656360331
raised 261: rows 2, raised 0, area 78897, digest 468383942
raised 262: rows 5, raised 1, area 246789, digest 116108911
raised 263: rows 2, raised 0, area 142852, digest 510991890
raised 264: rows 2, raised 0, area 102979, digest 858941618
raised 265: rows 2, raised 1, area 20008, digest 43640937
raised 266: rows 4, raised 1, area 113133, digest 585998332
raised 267: rows 2, raised 1, area 47484, digest 65358799
raised 268: rows 3, raised 0, area 268852, digest 345376410
raised 269: rows 3, raised 1, area 260132, digest 696752664
raised 270: rows 1, raised 1, area 54543, digest 526166245
raised 271: rows 4, raised 4, area 96623, digest 918389233
raised 272: rows 2, raised 0, area 67959, digest 621445902
raised 273: rows 3, raised 0, area 103613, digest 94850350
raised 274: rows 4, raised 0, area 112813, digest 225384366
raised 275: rows 4, raised 0, area 312352, digest 52858328
raised 276: rows 4, raised 4, area 123187, digest 815398763
raised 277: rows 5, raised 1, area 119407, digest 314577640
raised 278: rows 3, raised 1, area 160115, digest 843402048
raised 279: no room
raised 280: rows 4, raised 1, area 203446, digest 657114718
raised 281: rows 4, raised 3, area 190005, digest 658097263
raised 282: rows 2, raised 0, area 57736, digest 565187412
raised 283: mark 0 too thin
raised 284: rows 2, raised 0, area 109296, digest 27138086
raised 285: rows 3, raised 0, area 244651, digest 160188949
raised 286: rows 4, raised 2, area 67604, digest 847506592
raised 287: no room
raised 288: rows 5, raised 1, area 243035, digest 500149333
raised 289: no room
raised 290: rows 5, raised 1, area 457449, digest 459881156
raised 291: rows 3, raised 2, area 32052, digest 657479682
raised 292: rows 2, raised 0, area 47632, digest 948353082
raised 293: rows 4, raised 0, area 147961, digest 374746874
raised 294: rows 3, raised 0, area 254085, digest 32013294
raised 295: rows 4, raised 2, area 43243, digest 262472979
raised 296: rows 3, raised 2, area 102295, digest 849322361
raised 297: rows 3, raised 2, area 69262, digest 407774887
raised 298: rows 5, raised 1, area 249464, digest 307262775
raised 299: rows 3, raised 3, area 186882, digest 277945103
raised 300: rows 4, raised 1, area 218755, digest 871825307
raised 301: rows 2, raised 0, area 16819, digest 96496076
raised 302: no room
raised 303: rows 3, raised 1, area 95243, digest 984697244
raised 304: rows 2, raised 0, area 134397, digest 670765598
raised 305: rows 4, raised 0, area 308470, digest 350183914
raised 306: rows 3, raised 0, area 12490, digest 56611323
raised 307: mark 6 too thin
raised 308: rows 4, raised 2, area 66776, digest 56767517
raised 309: rows 3, raised 2, area 105367, digest 892656356
raised 310: rows 3, raised 7, area 106193, digest 245160034
raised 311: rows 6, raised 1, area 102890, digest 661102123
raised 312: rows 2, raised 2, area 43644, digest 157223916
raised 313: no room
raised 314: rows 3, raised 0, area 77248, digest 298413216
raised 315: rows 4, raised 2, area 145618, digest 431555221
raised 316: rows 1, raised 0, area 132354, digest 81464640
raised 317: rows 3, raised 0, area 225633, digest 508525753
raised 318: rows 3, raised 0, area 140615, digest 124833088
raised 319: rows 7, raised 1, area 72142, digest 209045264
raised 320: rows 3, raised 0, area 147603, digest 998629901
raised 321: rows 4, raised 0, area 346902, digest 657521846
raised 322: no room
raised 323: mark 9 too thin
raised 324: rows 3, raised 0, area 186968, digest 998361072
raised 325: rows 4, raised 1, area 204341, digest 800416914
raised 326: rows 6, raised 6, area 135229, digest 980347549
raised 327: rows 3, raised 2, area 22396, digest 489275196
raised 328: rows 3, raised 0, area 47639, digest 604395923
raised 329: rows 3, raised 1, area 118804, digest 614349712
raised 330: rows 3, raised 0, area 188973, digest 570203630
raised 331: no room
raised 332: rows 4, raised 5, area 250494, digest 396121318
raised 333: no room
raised 334: rows 4, raised 1, area 100452, digest 469076818
raised 335: no room
raised 336: rows 4, raised 1, area 152408, digest 393363551
raised 337: rows 3, raised 0, area 81171, digest 978078930
raised 338: mark 2 too thin
raised 339: no room
raised 340: rows 2, raised 0, area 25050, digest 503294554
raised 341: rows 5, raised 2, area 97323, digest 836412146
raised 342: rows 2, raised 1, area 43163, digest 319721051
raised 343: rows 3, raised 0, area 312887, digest 314372333
raised 344: rows 2, raised 0, area 79753, digest 370384723
raised 345: rows 5, raised 0, area 158761, digest 702912979
raised 346: rows 3, raised 1, area 63120, digest 552247709
raised 347: no room
raised 348: rows 3, raised 1, area 76149, digest 69084568
raised 349: rows 2, raised 0, area 109698, digest 514891297
raised 350: no room
raised 351: rows 3, raised 2, area 163884, digest 480032945
raised 352: rows 3, raised 0, area 76821, digest 882367485
raised 353: rows 3, raised 0, area 211047, digest 226422373
raised 354: rows 3, raised 1, area 54925, digest 470176566
raised 355: rows 3, raised 2, area 145440, digest 564538109
raised 356: rows 3, raised 4, area 55959, digest 773020151
raised 357: rows 4, raised 0, area 202551, digest 655684376
raised 358: rows 3, raised 2, area 125216, digest 19818801
raised 359: rows 3, raised 1, area 46968, digest 859987021
raised 360: rows 4, raised 3, area 227558, digest 652269753
raised 361: rows 4, raised 2, area 57252, digest 178999700
raised 362: rows 6, raised 1, area 71310, digest 649732614
raised 363: rows 5, raised 6, area 180571, digest 514148217
raised 364: rows 4, raised 1, area 101949, digest 121099961
raised 365: no room
raised 366: rows 3, raised 1, area 117466, digest 500510101
raised 367: rows 3, raised 1, area 110982, digest 871815869
raised 368: rows 4, raised 2, area 40297, digest 325904757
raised 369: no room
raised 370: mark 3 too thin
raised 371: no room
raised 372: rows 4, raised 0, area 203105, digest 313127278
raised 373: rows 3, raised 0, area 19064, digest 797012241
raised 374: rows 6, raised 3, area 115359, digest 260622037
raised 375: rows 2, raised 0, area 463211, digest 173780978
raised 376: rows 3, raised 2, area 142299, digest 32481582
raised 377: rows 3, raised 2, area 36415, digest 368486477
raised 378: rows 1, raised 0, area 48310, digest 68040618
raised 379: rows 4, raised 2, area 134700, digest 740148346
raised 380: rows 3, raised 0, area 277439, digest 376539665
raised 381: rows 5, raised 2, area 136918, digest 99450364
raised 382: rows 2, raised 0, area 33356, digest 324216550
raised 383: rows 3, raised 1, area 118871, digest 966216686
raised 384: rows 3, raised 3, area 24743, digest 855204577
raised 385: rows 4, raised 2, area 122478, digest 302992857
raised 386: rows 3, raised 0, area 167156, digest 116752107
raised 387: rows 3, raised 0, area 45406, digest 693294672
raised 388: rows 3, raised 2, area 115268, digest 956240188
raised 389: no room
raised 390: rows 2, raised 1, area 89363, digest 683745559
raised 391: no room
raised 392: rows 4, raised 1, area 301432, digest 198098596
raised 393: mark 0 too thin
raised 394: rows 2, raised 0, area 78458, digest 734967359
raised 395: no room
raised 396: no room
raised 397: rows 3, raised 4, area 95246, digest 885047868
raised 398: rows 2, raised 0, area 119387, digest 937385976
raised 399: no room
