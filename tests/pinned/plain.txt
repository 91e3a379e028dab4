plain 0: rows 4, raised 0, area 12274, digest 77707580
plain 1: rows 3, raised 0, area 966, digest 802906431
plain 2: rows 3, raised 0, area 68377, digest 906804927
plain 3: rows 5, raised 0, area 127412, digest 937856582
plain 4: rows 5, raised 0, area 28329, digest 451189641
plain 5: no room
plain 6: rows 8, raised 0, area 49571, digest 600014910
plain 7: rows 2, raised 0, area 1004, digest 387253863
plain 8: rows 4, raised 0, area 14095, digest 794966413
plain 9: rows 3, raised 0, area 42065, digest 136102168
plain 10: no room
plain 11: rows 5, raised 0, area 23795, digest 91991768
plain 12: rows 2, raised 0, area 18730, digest 837029827
plain 13: rows 1, raised 0, area 3380, digest 308619558
plain 14: no room
plain 15: rows 1, raised 0, area 8281, digest 430571978
plain 16: rows 2, raised 0, area 3059, digest 691156057
plain 17: rows 3, raised 0, area 204, digest 362966107
plain 18: rows 3, raised 0, area 27469, digest 981133886
plain 19: rows 2, raised 0, area 2208, digest 879938662
plain 20: no room
plain 21: rows 3, raised 0, area 23973, digest 132816990
plain 22: rows 2, raised 0, area 26101, digest 225678646
plain 23: rows 1, raised 0, area 9328, digest 249513949
plain 24: rows 3, raised 0, area 6653, digest 914060245
plain 25: rows 3, raised 0, area 16282, digest 31914858
plain 26: rows 4, raised 0, area 59347, digest 644888816
plain 27: rows 3, raised 0, area 113687, digest 630025756
plain 28: rows 2, raised 0, area 42772, digest 393736840
plain 29: rows 3, raised 0, area 1986, digest 657151505
plain 30: rows 1, raised 0, area 3108, digest 584745244
plain 31: rows 2, raised 0, area 38456, digest 868548191
plain 32: rows 2, raised 0, area 62073, digest 363167618
plain 33: rows 4, raised 0, area 92268, digest 51855250
plain 34: rows 3, raised 0, area 3481, digest 606546764
plain 35: rows 3, raised 0, area 14675, digest 765736322
plain 36: rows 4, raised 0, area 70218, digest 979040764
plain 37: rows 3, raised 0, area 8913, digest 483662449
plain 38: rows 1, raised 0, area 21160, digest 457498069
plain 39: no room
plain 40: rows 7, raised 0, area 19625, digest 93611409
plain 41: rows 3, raised 0, area 18040, digest 828395473
plain 42: rows 3, raised 0, area 32519, digest 42292050
plain 43: rows 3, raised 0, area 62080, digest 397769905
plain 44: rows 3, raised 0, area 6845, digest 366708110
plain 45: rows 5, raised 0, area 26892, digest 725776872
plain 46: rows 8, raised 0, area 18757, digest 547601171
plain 47: rows 4, raised 0, area 58642, digest 271783474
plain 48: rows 1, raised 0, area 63808, digest 766244952
plain 49: no room
plain 50: rows 2, raised 0, area 62181, digest 372859502
plain 51: rows 3, raised 0, area 39690, digest 105467076
plain 52: rows 4, raised 0, area 27136, digest 808969344
plain 53: rows 3, raised 0, area 8922, digest 594114502
plain 54: rows 2, raised 0, area 7637, digest 502231026
plain 55: rows 3, raised 0, area 96903, digest 501980189
plain 56: rows 2, raised 0, area 17963, digest 820077888
plain 57: rows 3, raised 0, area 95, digest 639051290
plain 58: rows 2, raised 0, area 2558, digest 836033879
plain 59: rows 3, raised 0, area 2087, digest 461875900
plain 60: rows 1, raised 0, area 2916, digest 122418628
plain 61: rows 1, raised 0, area 19371, digest 465813799
plain 62: rows 4, raised 0, area 20547, digest 608025670
plain 63: rows 3, raised 0, area 38084, digest 682950455
plain 64: rows 5, raised 0, area 166249, digest 416989154
plain 65: rows 4, raised 0, area 35943, digest 615239697
plain 66: rows 3, raised 0, area 26364, digest 910200104
plain 67: rows 3, raised 0, area 49640, digest 125670231
plain 68: rows 4, raised 0, area 76184, digest 858882996
plain 69: rows 3, raised 0, area 71038, digest 163630744
plain 70: rows 1, raised 0, area 17840, digest 586426065
plain 71: no room
plain 72: rows 3, raised 0, area 3869, digest 532863242
plain 73: rows 3, raised 0, area 8478, digest 902807625
plain 74: rows 3, raised 0, area 10182, digest 250701218
plain 75: rows 4, raised 0, area 145611, digest 728969801
plain 76: no room
plain 77: rows 4, raised 0, area 149726, digest 661742371
plain 78: rows 3, raised 0, area 35, digest 61717797
plain 79: rows 4, raised 0, area 33414, digest 39028872
plain 80: rows 3, raised 0, area 3612, digest 901282740
plain 81: rows 1, raised 0, area 14792, digest 935424116
plain 82: rows 4, raised 0, area 21956, digest 309968267
plain 83: rows 4, raised 0, area 25173, digest 239328323
plain 84: rows 3, raised 0, area 1818, digest 346085635
plain 85: rows 3, raised 0, area 10750, digest 759712366
plain 86: rows 3, raised 0, area 258, digest 153552888
plain 87: rows 4, raised 0, area 32325, digest 459807152
plain 88: rows 4, raised 0, area 44603, digest 12057584
plain 89: no room
plain 90: rows 4, raised 0, area 186279, digest 936455270
plain 91: rows 1, raised 0, area 14161, digest 418074551
plain 92: heading 0 too wide
plain 93: rows 3, raised 0, area 204, digest 594067538
plain 94: rows 3, raised 0, area 5758, digest 635428230
plain 95: no room
plain 96: rows 2, raised 0, area 1629, digest 435739101
plain 97: rows 3, raised 0, area 66140, digest 478018029
plain 98: rows 2, raised 0, area 30801, digest 217665843
plain 99: rows 2, raised 0, area 29989, digest 741455767
plain 100: rows 3, raised 0, area 15622, digest 17067650
plain 101: rows 2, raised 0, area 80910, digest 254303663
plain 102: rows 2, raised 0, area 7949, digest 933409171
plain 103: rows 2, raised 0, area 11232, digest 14125417
plain 104: rows 3, raised 0, area 2671, digest 596525655
plain 105: rows 1, raised 0, area 544, digest 115430588
plain 106: rows 5, raised 0, area 25414, digest 82956240
plain 107: no room
plain 108: rows 3, raised 0, area 7038, digest 489582061
plain 109: rows 3, raised 0, area 20868, digest 658056799
plain 110: rows 3, raised 0, area 17235, digest 506684355
plain 111: rows 3, raised 0, area 25907, digest 973792264
plain 112: rows 2, raised 0, area 60015, digest 57163770
plain 113: rows 2, raised 0, area 30036, digest 155721013
plain 114: rows 2, raised 0, area 1415, digest 505313963
plain 115: heading 0 too wide
plain 116: rows 2, raised 0, area 37129, digest 813453735
plain 117: rows 2, raised 0, area 11853, digest 994794609
plain 118: rows 1, raised 0, area 1782, digest 11734042
plain 119: rows 3, raised 0, area 26457, digest 117239936
plain 120: rows 3, raised 0, area 97087, digest 456173320
plain 121: rows 3, raised 0, area 3358, digest 412627448
plain 122: rows 1, raised 0, area 50246, digest 604579740
plain 123: rows 1, raised 0, area 19220, digest 815096504
plain 124: rows 1, raised 0, area 1107, digest 745760238
plain 125: rows 4, raised 0, area 43174, digest 644633206
plain 126: rows 1, raised 0, area 4079, digest 188520016
plain 127: rows 3, raised 0, area 19883, digest 361311244
plain 128: mark 1 too thin
plain 129: rows 3, raised 0, area 118716, digest 940019809
plain 130: rows 2, raised 0, area 186950, digest 400766400
plain 131: rows 4, raised 0, area 101873, digest 33482362
plain 132: rows 3, raised 0, area 10618, digest 334624216
plain 133: rows 3, raised 0, area 29209, digest 572673528
plain 134: rows 5, raised 0, area 88851, digest 503525630
plain 135: rows 3, raised 0, area 89582, digest 971392101
plain 136: rows 3, raised 0, area 78394, digest 175408243
plain 137: rows 3, raised 0, area 13219, digest 935698314
plain 138: rows 3, raised 0, area 1281, digest 581083465
plain 139: rows 6, raised 0, area 17822, digest 114232752
plain 140: rows 2, raised 0, area 4900, digest 957059000
plain 141: rows 3, raised 0, area 12890, digest 517134560
plain 142: rows 4, raised 0, area 149181, digest 12003962
plain 143: rows 3, raised 0, area 1520, digest 56923381
plain 144: no room
plain 145: rows 1, raised 0, area 140454, digest 261075119
plain 146: rows 1, raised 0, area 2312, digest 677443737
plain 147: no room
plain 148: rows 3, raised 0, area 20008, digest 311087527
plain 149: rows 2, raised 0, area 80406, digest 73372475
plain 150: rows 5, raised 0, area 43850, digest 121123278
plain 151: rows 4, raised 0, area 11312, digest 711504892
plain 152: rows 4, raised 0, area 19345, digest 963947262
plain 153: rows 3, raised 0, area 312091, digest 991264439
plain 154: no room
plain 155: heading 0 too wide
plain 156: rows 2, raised 0, area 25197, digest 467870909
plain 157: rows 2, raised 0, area 18055, digest 894314471
plain 158: rows 2, raised 0, area 2440, digest 848060726
plain 159: no room
plain 160: rows 3, raised 0, area 2788, digest 882395879
plain 161: no room
plain 162: rows 5, raised 0, area 7778, digest 878296526
plain 163: rows 3, raised 0, area 22512, digest 13391015
plain 164: rows 4, raised 0, area 51717, digest 716580690
plain 165: rows 3, raised 0, area 15346, digest 734263787
plain 166: rows 3, raised 0, area 351, digest 332416814
plain 167: rows 2, raised 0, area 73934, digest 931810921
plain 168: rows 2, raised 0, area 3455, digest 975437861
plain 169: rows 3, raised 0, area 4360, digest 694214405
plain 170: rows 3, raised 0, area 34519, digest 660624363
plain 171: rows 3, raised 0, area 660, digest 415225925
plain 172: rows 6, raised 0, area 33549, digest 981895652
plain 173: rows 1, raised 0, area 4900, digest 723841362
plain 174: rows 4, raised 0, area 15875, digest 8269220
plain 175: rows 3, raised 0, area 25943, digest 3387125
plain 176: rows 1, raised 0, area 2304, digest 423943999
plain 177: rows 2, raised 0, area 625, digest 75786288
plain 178: rows 4, raised 0, area 15201, digest 561453622
plain 179: rows 2, raised 0, area 18660, digest 35463854
plain 180: rows 3, raised 0, area 13530, digest 484822838
plain 181: rows 1, raised 0, area 23276, digest 398393118
plain 182: rows 1, raised 0, area 3528, digest 45062411
plain 183: rows 3, raised 0, area 4801, digest 716495386
plain 184: rows 3, raised 0, area 336, digest 595752448
plain 185: rows 1, raised 0, area 29575, digest 481252091
plain 186: no room
plain 187: rows 3, raised 0, area 2509, digest 493443245
plain 188: rows 3, raised 0, area 1060, digest 188685715
plain 189: rows 5, raised 0, area 24065, digest 386542335
plain 190: rows 3, raised 0, area 17098, digest 547373805
plain 191: rows 6, raised 0, area 2256, digest 891367301
plain 192: rows 5, raised 0, area 2866, digest 73666451
plain 193: rows 3, raised 0, area 9048, digest 360083035
plain 194: rows 2, raised 0, area 17167, digest 389484395
plain 195: rows 2, raised 0, area 2885, digest 999305308
plain 196: rows 1, raised 0, area 4050, digest 396761531
plain 197: no room
plain 198: rows 3, raised 0, area 33157, digest 683119771
plain 199: rows 3, raised 0, area 288, digest 149405731
plain 200: mark 5 too thin
plain 201: rows 3, raised 0, area 2281, digest 708980087
plain 202: rows 3, raised 0, area 24906, digest 290481952
plain 203: rows 3, raised 0, area 44638, digest 748633464
plain 204: rows 4, raised 0, area 36760, digest 617830049
plain 205: rows 3, raised 0, area 3847, digest 959931962
plain 206: rows 1, raised 0, area 6728, digest 254914324
plain 207: rows 7, raised 0, area 5639, digest 767088907
plain 208: rows 3, raised 0, area 1455, digest 22226441
plain 209: rows 3, raised 0, area 28361, digest 978660992
plain 210: rows 1, raised 0, area 14879, digest 67431439
plain 211: rows 5, raised 0, area 80716, digest 591160491
plain 212: rows 3, raised 0, area 2268, digest 236191107
plain 213: rows 4, raised 0, area 29490, digest 937578642
plain 214: rows 3, raised 0, area 2270, digest 549546359
plain 215: rows 3, raised 0, area 3909, digest 286930897
plain 216: rows 3, raised 0, area 63096, digest 545276574
plain 217: rows 1, raised 0, area 116964, digest 152835657
plain 218: rows 2, raised 0, area 84859, digest 301986
plain 219: rows 2, raised 0, area 3004, digest 329419009
plain 220: no room
plain 221: rows 3, raised 0, area 16820, digest 960304581
plain 222: rows 4, raised 0, area 70298, digest 76508669
plain 223: rows 3, raised 0, area 79033, digest 70397543
plain 224: rows 5, raised 0, area 4505, digest 922020369
plain 225: rows 3, raised 0, area 146, digest 909150865
plain 226: rows 3, raised 0, area 46341, digest 792295398
plain 227: rows 2, raised 0, area 1943, digest 36291901
plain 228: rows 1, raised 0, area 39359, digest 127153057
plain 229: rows 3, raised 0, area 78555, digest 955316058
plain 230: rows 1, raised 0, area 157170, digest 451866140
plain 231: rows 3, raised 0, area 31425, digest 5712449
plain 232: rows 2, raised 0, area 43823, digest 156290274
plain 233: rows 4, raised 0, area 34494, digest 966837340
plain 234: rows 2, raised 0, area 20261, digest 909465942
plain 235: rows 4, raised 0, area 16726, digest 691619216
plain 236: rows 2, raised 0, area 3953, digest 810849179
plain 237: rows 2, raised 0, area 69263, digest 37813107
plain 238: no room
plain 239: rows 1, raised 0, area 25538, digest 335632938
plain 240: rows 4, raised 0, area 30318, digest 95348223
plain 241: rows 3, raised 0, area 89306, digest 221927576
plain 242: rows 3, raised 0, area 3522, digest 100981917
plain 243: rows 1, raised 0, area 3388, digest 542155979
plain 244: rows 3, raised 0, area 419, digest 466876455
plain 245: no room
plain 246: no room
plain 247: rows 3, raised 0, area 87358, digest 266636764
plain 248: rows 6, raised 0, area 50451, digest 210631372
plain 249: rows 3, raised 0, area 13999, digest 34648825
plain 250: rows 1, raised 0, area 11236, digest 267604194
plain 251: rows 3, raised 0, area 88986, digest 751680940
plain 252: rows 5, raised 0, area 36754, digest 758392777
plain 253: rows 2, raised 0, area 34467, digest 933781709
plain 254: rows 2, raised 0, area 42578, digest 437772951
plain 255: rows 2, raised 0, area 627, digest 247786833
plain 256: rows 3, raised 0, area 16035, digest 687462976
plain 257: no room
plain 258: rows 1, raised 0, area 160082, digest 45196195
plain 259: rows 3, raised 0, area 12465, digest 238727320
plain 260: rows 4, raised 0, area 26065, digest 347410328
plain 261: rows 3, raised 0, area 108843, digest 974215238
plain 262: rows 2, raised 0, area 1724, digest 954691675
plain 263: rows 4, raised 0, area 91784, digest 588595391
plain 264: rows 1, raised 0, area 305762, digest 669790537
plain 265: rows 1, raised 0, area 5184, digest 277180693
plain 266: rows 3, raised 0, area 2662, digest 105785158
plain 267: rows 2, raised 0, area 6838, digest 400215406
plain 268: rows 1, raised 0, area 47628, digest 877635669
plain 269: no room
plain 270: rows 3, raised 0, area 21632, digest 317204606
plain 271: rows 3, raised 0, area 10488, digest 853389408
plain 272: rows 3, raised 0, area 12164, digest 609263487
plain 273: rows 3, raised 0, area 95798, digest 901084447
plain 274: rows 3, raised 0, area 1820, digest 879783652
plain 275: rows 3, raised 0, area 86083, digest 529085060
plain 276: rows 2, raised 0, area 2272, digest 539303991
plain 277: rows 3, raised 0, area 689, digest 982475689
plain 278: rows 4, raised 0, area 9707, digest 37184015
plain 279: rows 1, raised 0, area 117424, digest 555928690
plain 280: rows 6, raised 0, area 29310, digest 800878182
plain 281: rows 3, raised 0, area 12966, digest 328559215
plain 282: rows 3, raised 0, area 81344, digest 168876812
plain 283: rows 2, raised 0, area 65553, digest 523991614
plain 284: rows 3, raised 0, area 94189, digest 799515345
plain 285: rows 2, raised 0, area 60678, digest 475994447
plain 286: rows 3, raised 0, area 2563, digest 885578719
plain 287: rows 5, raised 0, area 11376, digest 51576937
plain 288: rows 2, raised 0, area 13690, digest 193914920
plain 289: rows 4, raised 0, area 95363, digest 789128776
plain 290: rows 3, raised 0, area 1022, digest 240387425
plain 291: rows 3, raised 0, area 64547, digest 837942954
plain 292: rows 4, raised 0, area 67916, digest 472304115
plain 293: no room
plain 294: rows 3, raised 0, area 4935, digest 563481437
plain 295: no room
plain 296: rows 3, raised 0, area 5661, digest 858895103
plain 297: rows 5, raised 0, area 36192, digest 951129595
plain 298: heading 1 too wide
plain 299: rows 3, raised 0, area 43826, digest 358138489
plain 300: rows 3, raised 0, area 114, digest 138777553
plain 301: rows 2, raised 0, area 52702, digest 680987191
plain 302: rows 6, raised 0, area 144318, digest 42287492
plain 303: rows 3, raised 0, area 26, digest 428847706
plain 304: rows 3, raised 0, area 204212, digest 119822998
plain 305: rows 2, raised 0, area 1208, digest 470544945
plain 306: rows 7, raised 0, area 61650, digest 832278270
plain 307: rows 1, raised 0, area 836, digest 312882595
plain 308: rows 1, raised 0, area 81225, digest 600638079
plain 309: rows 3, raised 0, area 35261, digest 499579613
plain 310: rows 1, raised 0, area 15373, digest 938399591
plain 311: rows 4, raised 0, area 14347, digest 394720159
plain 312: rows 2, raised 0, area 77027, digest 378969442
plain 313: rows 4, raised 0, area 45403, digest 597739785
plain 314: rows 3, raised 0, area 67783, digest 463237089
plain 315: rows 2, raised 0, area 1971, digest 75813322
plain 316: rows 4, raised 0, area 44904, digest 382025730
plain 317: rows 3, raised 0, area 8156, digest 751588513
plain 318: rows 4, raised 0, area 91297, digest 306017958
plain 319: no room
plain 320: rows 2, raised 0, area 1330, digest 333994379
plain 321: rows 3, raised 0, area 3197, digest 442826260
plain 322: rows 1, raised 0, area 9245, digest 110027816
plain 323: rows 4, raised 0, area 538, digest 191788221
plain 324: heading 1 too wide
plain 325: rows 1, raised 0, area 15987, digest 314148013
plain 326: rows 4, raised 0, area 26027, digest 645246579
plain 327: rows 3, raised 0, area 4258, digest 454899042
plain 328: rows 2, raised 0, area 825, digest 199950426
plain 329: rows 3, raised 0, area 324, digest 746567721
plain 330: rows 2, raised 0, area 13760, digest 506922877
plain 331: no room
plain 332: no room
plain 333: rows 1, raised 0, area 11948, digest 247647809
plain 334: rows 5, raised 0, area 120896, digest 957324904
plain 335: rows 3, raised 0, area 6396, digest 140157567
plain 336: rows 5, raised 0, area 18586, digest 914474480
plain 337: no room
plain 338: rows 8, raised 0, area 34984, digest 385781695
plain 339: rows 4, raised 0, area 1502, digest 802170299
plain 340: rows 2, raised 0, area 20458, digest 241311444
plain 341: rows 2, raised 0, area 2000, digest 705638084
plain 342: rows 2, raised 0, area 2196, digest 551089632
plain 343: rows 3, raised 0, area 914, digest 929447960
plain 344: rows 2, raised 0, area 8926, digest 545505290
plain 345: rows 1, raised 0, area 2916, digest 819613461
plain 346: rows 3, raised 0, area 35393, digest 245501755
plain 347: rows 3, raised 0, area 67317, digest 911425170
plain 348: no room
plain 349: no room
plain 350: mark 0 too thin
plain 351: rows 3, raised 0, area 29306, digest 32866029
plain 352: rows 4, raised 0, area 1157, digest 381738824
plain 353: rows 3, raised 0, area 1130, digest 456838040
plain 354: rows 1, raised 0, area 147928, digest 885863477
plain 355: rows 3, raised 0, area 159146, digest 381192043
plain 356: rows 2, raised 0, area 18418, digest 780446886
plain 357: rows 5, raised 0, area 62556, digest 76565208
plain 358: rows 3, raised 0, area 12883, digest 673259141
plain 359: rows 4, raised 0, area 60664, digest 310837094
plain 360: rows 2, raised 0, area 6151, digest 243489546
plain 361: rows 2, raised 0, area 25567, digest 302709544
plain 362: rows 3, raised 0, area 105, digest 188469061
plain 363: rows 2, raised 0, area 1735, digest 258541589
plain 364: rows 3, raised 0, area 45046, digest 785827021
plain 365: rows 2, raised 0, area 7209, digest 834620745
plain 366: rows 3, raised 0, area 16800, digest 976158538
plain 367: rows 6, raised 0, area 54448, digest 315956872
plain 368: rows 4, raised 0, area 14286, digest 198244459
plain 369: rows 3, raised 0, area 6050, digest 31166951
plain 370: rows 3, raised 0, area 20537, digest 358164727
plain 371: rows 3, raised 0, area 12980, digest 602734474
plain 372: rows 3, raised 0, area 2486, digest 954790415
plain 373: rows 3, raised 0, area 39585, digest 787651910
plain 374: rows 6, raised 0, area 46977, digest 746478362
plain 375: rows 3, raised 0, area 10120, digest 324662249
plain 376: rows 1, raised 0, area 20808, digest 698973095
plain 377: rows 4, raised 0, area 224967, digest 55049979
plain 378: rows 2, raised 0, area 30152, digest 454711818
plain 379: rows 2, raised 0, area 1889, digest 232498210
plain 380: rows 3, raised 0, area 9708, digest 79774297
plain 381: rows 3, raised 0, area 584, digest 225855559
plain 382: rows 3, raised 0, area 18702, digest 357949995
plain 383: rows 3, raised 0, area 42174, digest 393042491
plain 384: rows 1, raised 0, area 512, digest 814067542
plain 385: rows 3, raised 0, area 1237, digest 321558786
plain 386: no room
plain 387: rows 2, raised 0, area 824, digest 136853132
plain 388: rows 2, raised 0, area 2047, digest 391334529
plain 389: rows 3, raised 0, area 115833, digest 191910430
plain 390: rows 3, raised 0, area 14593, digest 366464595
plain 391: rows 5, raised 0, area 186, digest 363484613
plain 392: rows 3, raised 0, area 47697, digest 194304279
plain 393: rows 3, raised 0, area 65256, digest 279960532
plain 394: rows 3, raised 0, area 26483, digest 172628359
plain 395: no room
plain 396: rows 3, raised 0, area 284157, digest 240546772
plain 397: no room
plain 398: rows 3, raised 0, area 164935, digest 947215495
plain 399: rows 5, raised 0, area 654, digest 138289508
plain 400: rows 1, raised 0, area 11946, digest 496794347
plain 401: rows 3, raised 0, area 85, digest 579205375
plain 402: rows 1, raised 0, area 4050, digest 456490992
plain 403: rows 3, raised 0, area 53437, digest 891396027
plain 404: rows 2, raised 0, area 63, digest 235753333
plain 405: rows 3, raised 0, area 121352, digest 609856574
plain 406: rows 4, raised 0, area 63147, digest 126867631
plain 407: rows 5, raised 0, area 7537, digest 288777200
plain 408: rows 4, raised 0, area 105690, digest 299738216
plain 409: rows 4, raised 0, area 48847, digest 801494061
plain 410: rows 3, raised 0, area 47480, digest 840255695
plain 411: rows 4, raised 0, area 127, digest 683484629
plain 412: rows 1, raised 0, area 1508, digest 983397345
plain 413: rows 1, raised 0, area 1536, digest 369313621
plain 414: rows 7, raised 0, area 91732, digest 39536181
plain 415: rows 2, raised 0, area 140791, digest 200402851
plain 416: rows 3, raised 0, area 52068, digest 227600581
plain 417: rows 3, raised 0, area 50819, digest 682720804
plain 418: rows 3, raised 0, area 22630, digest 739746887
plain 419: rows 4, raised 0, area 83024, digest 442808913
plain 420: no room
plain 421: rows 2, raised 0, area 4536, digest 512827788
plain 422: rows 3, raised 0, area 27759, digest 666492049
plain 423: rows 2, raised 0, area 1624, digest 391420950
plain 424: rows 3, raised 0, area 4436, digest 647787195
plain 425: rows 4, raised 0, area 14422, digest 185755255
plain 426: rows 2, raised 0, area 6708, digest 978981945
plain 427: no room
plain 428: no room
plain 429: rows 2, raised 0, area 9, digest 875076447
plain 430: rows 3, raised 0, area 641, digest 474671459
plain 431: rows 3, raised 0, area 116678, digest 775148187
plain 432: rows 5, raised 0, area 148871, digest 168299318
plain 433: rows 3, raised 0, area 13641, digest 403597743
plain 434: rows 3, raised 0, area 13980, digest 164718204
plain 435: rows 2, raised 0, area 2588, digest 850975598
plain 436: rows 5, raised 0, area 59440, digest 473424245
plain 437: rows 8, raised 0, area 17418, digest 412116495
plain 438: rows 2, raised 0, area 21382, digest 299367795
plain 439: rows 4, raised 0, area 76253, digest 115569394
plain 440: rows 3, raised 0, area 363, digest 932368261
plain 441: rows 5, raised 0, area 30688, digest 576097016
plain 442: rows 4, raised 0, area 14379, digest 263954192
plain 443: no room
plain 444: rows 4, raised 0, area 1794, digest 463121276
plain 445: rows 5, raised 0, area 28477, digest 496974111
plain 446: rows 4, raised 0, area 13701, digest 567311069
plain 447: rows 3, raised 0, area 27368, digest 523075127
plain 448: rows 4, raised 0, area 34144, digest 711069995
plain 449: rows 3, raised 0, area 38097, digest 136011894
plain 450: no room
plain 451: rows 1, raised 0, area 78408, digest 389675824
plain 452: rows 2, raised 0, area 1304, digest 770091587
plain 453: rows 2, raised 0, area 17351, digest 37686315
plain 454: rows 3, raised 0, area 15650, digest 211131784
plain 455: rows 3, raised 0, area 16599, digest 612798844
plain 456: rows 3, raised 0, area 18240, digest 724781152
plain 457: rows 3, raised 0, area 89879, digest 87555023
plain 458: rows 3, raised 0, area 1937, digest 775514806
plain 459: rows 3, raised 0, area 104486, digest 383096419
plain 460: rows 4, raised 0, area 14673, digest 90304179
plain 461: rows 4, raised 0, area 31157, digest 317648028
plain 462: no room
plain 463: rows 3, raised 0, area 48795, digest 273427889
plain 464: rows 1, raised 0, area 3652, digest 602580048
plain 465: rows 3, raised 0, area 113, digest 98556039
plain 466: rows 3, raised 0, area 24326, digest 18566959
plain 467: rows 1, raised 0, area 79128, digest 692858848
plain 468: rows 1, raised 0, area 153228, digest 61578434
plain 469: no room
plain 470: rows 2, raised 0, area 15718, digest 69911592
plain 471: rows 3, raised 0, area 33296, digest 799108362
plain 472: rows 4, raised 0, area 39321, digest 11607021
plain 473: rows 3, raised 0, area 29425, digest 552302010
plain 474: rows 3, raised 0, area 854, digest 123307180
plain 475: rows 3, raised 0, area 987, digest 278003813
plain 476: rows 3, raised 0, area 2383, digest 115667418
plain 477: rows 3, raised 0, area 21216, digest 290202852
plain 478: rows 2, raised 0, area 8996, digest 401672679
plain 479: rows 5, raised 0, area 44553, digest 396332636
plain 480: rows 1, raised 0, area 4600, digest 741592832
plain 481: rows 5, raised 0, area 109255, digest 812654771
plain 482: rows 3, raised 0, area 13640, digest 507377045
plain 483: rows 3, raised 0, area 18516, digest 236223044
plain 484: rows 1, raised 0, area 43766, digest 66977791
plain 485: rows 3, raised 0, area 9550, digest 258059221
plain 486: rows 6, raised 0, area 30112, digest 287979482
plain 487: rows 2, raised 0, area 24026, digest 657178830
plain 488: rows 3, raised 0, area 998, digest 295997989
plain 489: rows 2, raised 0, area 16920, digest 204650521
plain 490: rows 4, raised 0, area 13867, digest 317829295
plain 491: rows 2, raised 0, area 45931, digest 775614806
plain 492: rows 3, raised 0, area 83698, digest 118184690
plain 493: rows 3, raised 0, area 35661, digest 500818178
plain 494: rows 4, raised 0, area 11210, digest 271419304
plain 495: rows 4, raised 0, area 8760, digest 377778767
plain 496: rows 3, raised 0, area 8936, digest 715281787
plain 497: rows 3, raised 0, area 4823, digest 260764639
plain 498: rows 2, raised 0, area 30053, digest 172052522
plain 499: rows 3, raised 0, area 15714, digest 496645126
plain 500: rows 4, raised 0, area 136322, digest 242311136
plain 501: rows 2, raised 0, area 217, digest 798008971
plain 502: rows 3, raised 0, area 89085, digest 433697245
plain 503: no room
plain 504: rows 3, raised 0, area 113461, digest 827105565
plain 505: rows 3, raised 0, area 34960, digest 428039085
plain 506: rows 3, raised 0, area 26231, digest 35223869
plain 507: rows 3, raised 0, area 333, digest 823901895
plain 508: rows 3, raised 0, area 579, digest 381898116
plain 509: rows 3, raised 0, area 4974, digest 706337676
plain 510: rows 3, raised 0, area 5210, digest 150693314
plain 511: rows 3, raised 0, area 1777, digest 658540957
plain 512: no room
plain 513: rows 2, raised 0, area 35846, digest 196214474
plain 514: rows 2, raised 0, area 2211, digest 465006265
plain 515: rows 1, raised 0, area 4209, digest 596274298
plain 516: rows 3, raised 0, area 43834, digest 479602228
plain 517: rows 3, raised 0, area 40277, digest 421335692
plain 518: rows 3, raised 0, area 44670, digest 241323508
plain 519: rows 3, raised 0, area 208, digest 193515067
plain 520: no room
plain 521: rows 3, raised 0, area 58469, digest 828763647
plain 522: rows 3, raised 0, area 21292, digest 841711081
plain 523: rows 1, raised 0, area 1323, digest 590790698
plain 524: rows 1, raised 0, area 3610, digest 713449705
plain 525: rows 3, raised 0, area 5632, digest 294579130
plain 526: rows 5, raised 0, area 30029, digest 138038810
plain 527: rows 1, raised 0, area 22053, digest 386991929
plain 528: rows 2, raised 0, area 34345, digest 566505078
plain 529: rows 4, raised 0, area 193519, digest 638239466
plain 530: no room
plain 531: rows 6, raised 0, area 19454, digest 509572258
plain 532: rows 2, raised 0, area 66375, digest 495753242
plain 533: rows 3, raised 0, area 18698, digest 45414354
plain 534: rows 9, raised 0, area 31692, digest 676357610
plain 535: rows 2, raised 0, area 6552, digest 31314720
plain 536: rows 2, raised 0, area 11839, digest 454735704
plain 537: rows 3, raised 0, area 3402, digest 388940868
plain 538: rows 5, raised 0, area 27544, digest 995219761
plain 539: rows 3, raised 0, area 52026, digest 197378681
plain 540: rows 3, raised 0, area 129959, digest 874145981
plain 541: rows 2, raised 0, area 599, digest 714969270
plain 542: rows 4, raised 0, area 108993, digest 10040282
plain 543: rows 4, raised 0, area 9580, digest 462327225
plain 544: no room
plain 545: rows 4, raised 0, area 19058, digest 453433893
plain 546: rows 3, raised 0, area 177, digest 265000733
plain 547: rows 2, raised 0, area 8347, digest 93393026
plain 548: rows 3, raised 0, area 159335, digest 341415835
plain 549: rows 1, raised 0, area 28322, digest 164948797
plain 550: rows 7, raised 0, area 33725, digest 790960795
plain 551: rows 4, raised 0, area 28522, digest 325727211
plain 552: rows 3, raised 0, area 11713, digest 984931731
plain 553: rows 5, raised 0, area 57537, digest 851541157
plain 554: no room
plain 555: rows 2, raised 0, area 5575, digest 382864228
plain 556: rows 1, raised 0, area 2136, digest 393094552
plain 557: no room
plain 558: rows 3, raised 0, area 26123, digest 660698232
plain 559: rows 1, raised 0, area 44944, digest 750371089
plain 560: rows 3, raised 0, area 347, digest 573137163
plain 561: rows 3, raised 0, area 10322, digest 373822664
plain 562: rows 4, raised 0, area 31215, digest 478151396
plain 563: no room
plain 564: rows 2, raised 0, area 24662, digest 318817695
plain 565: rows 3, raised 0, area 3831, digest 8906280
plain 566: rows 7, raised 0, area 20748, digest 956952807
plain 567: rows 2, raised 0, area 23397, digest 808969121
plain 568: rows 4, raised 0, area 88784, digest 398634635
plain 569: rows 4, raised 0, area 6841, digest 880767762
plain 570: no room
plain 571: rows 1, raised 0, area 15052, digest 703304928
plain 572: rows 2, raised 0, area 670, digest 838875546
plain 573: rows 2, raised 0, area 871, digest 902472667
plain 574: rows 3, raised 0, area 30588, digest 197463553
plain 575: rows 3, raised 0, area 6961, digest 123584019
plain 576: rows 4, raised 0, area 43335, digest 714561826
plain 577: rows 3, raised 0, area 8677, digest 344620910
plain 578: rows 3, raised 0, area 20613, digest 54072680
plain 579: rows 3, raised 0, area 22639, digest 830098841
plain 580: rows 3, raised 0, area 18704, digest 627161530
plain 581: rows 3, raised 0, area 88784, digest 38408343
plain 582: rows 2, raised 0, area 6970, digest 839489042
plain 583: no room
plain 584: rows 4, raised 0, area 119614, digest 129606520
plain 585: rows 4, raised 0, area 2854, digest 85069989
plain 586: rows 2, raised 0, area 130895, digest 903087982
plain 587: rows 3, raised 0, area 161671, digest 260958580
plain 588: rows 2, raised 0, area 15441, digest 919647866
plain 589: rows 4, raised 0, area 134696, digest 641060967
plain 590: rows 3, raised 0, area 116, digest 642907168
plain 591: heading 1 too wide
plain 592: no room
plain 593: mark 1 too thin
plain 594: rows 2, raised 0, area 1876, digest 863488320
plain 595: rows 2, raised 0, area 502098, digest 755014037
plain 596: rows 3, raised 0, area 98684, digest 641845936
plain 597: rows 4, raised 0, area 21253, digest 762748119
plain 598: rows 3, raised 0, area 1862, digest 814861223
plain 599: no room
plain 600: rows 3, raised 0, area 70350, digest 165483994
plain 601: rows 3, raised 0, area 9325, digest 883387089
plain 602: rows 2, raised 0, area 1548, digest 914916425
plain 603: rows 2, raised 0, area 12882, digest 809314992
plain 604: rows 3, raised 0, area 77416, digest 544435163
plain 605: rows 3, raised 0, area 69678, digest 456184562
plain 606: rows 4, raised 0, area 27370, digest 681435870
plain 607: rows 1, raised 0, area 800, digest 735032023
plain 608: rows 3, raised 0, area 12052, digest 741386647
plain 609: rows 1, raised 0, area 192660, digest 226003698
plain 610: rows 3, raised 0, area 64, digest 522977170
plain 611: rows 3, raised 0, area 17229, digest 938982052
plain 612: rows 2, raised 0, area 41024, digest 51492929
plain 613: rows 3, raised 0, area 6965, digest 826106068
plain 614: rows 2, raised 0, area 61361, digest 326462460
plain 615: rows 3, raised 0, area 42926, digest 810432186
plain 616: rows 3, raised 0, area 1046, digest 645499031
plain 617: rows 3, raised 0, area 3834, digest 921760539
plain 618: rows 3, raised 0, area 20580, digest 96256016
plain 619: rows 3, raised 0, area 21772, digest 8536347
plain 620: rows 3, raised 0, area 21331, digest 56739200
plain 621: rows 3, raised 0, area 70576, digest 317232121
plain 622: rows 1, raised 0, area 159414, digest 951849198
plain 623: no room
plain 624: rows 7, raised 0, area 15281, digest 871368912
plain 625: rows 3, raised 0, area 95811, digest 598971773
plain 626: rows 7, raised 0, area 23479, digest 875636564
plain 627: rows 3, raised 0, area 23250, digest 817050596
plain 628: rows 2, raised 0, area 41271, digest 613345188
plain 629: rows 3, raised 0, area 1509, digest 58797540
plain 630: heading 0 too wide
plain 631: no room
plain 632: rows 3, raised 0, area 77661, digest 89592990
plain 633: rows 3, raised 0, area 1599, digest 442753357
plain 634: rows 3, raised 0, area 65594, digest 179666402
plain 635: rows 3, raised 0, area 8759, digest 443017234
plain 636: rows 2, raised 0, area 10860, digest 439834307
plain 637: rows 4, raised 0, area 129848, digest 936307071
plain 638: rows 1, raised 0, area 15625, digest 342975264
plain 639: rows 4, raised 0, area 11711, digest 680238692
plain 640: rows 2, raised 0, area 53800, digest 843198674
plain 641: rows 3, raised 0, area 5414, digest 767423400
plain 642: rows 1, raised 0, area 55970, digest 812958467
plain 643: no room
plain 644: rows 3, raised 0, area 108, digest 686246243
plain 645: rows 2, raised 0, area 99, digest 749906794
plain 646: rows 2, raised 0, area 1954, digest 559522964
plain 647: rows 3, raised 0, area 6634, digest 996364239
plain 648: rows 4, raised 0, area 70727, digest 687962124
plain 649: rows 4, raised 0, area 38066, digest 632002501
plain 650: no room
plain 651: rows 3, raised 0, area 44085, digest 384741636
plain 652: rows 1, raised 0, area 141512, digest 477791556
plain 653: rows 3, raised 0, area 653, digest 435379106
plain 654: rows 3, raised 0, area 42866, digest 310162297
plain 655: rows 3, raised 0, area 372, digest 759308717
plain 656: rows 2, raised 0, area 20022, digest 273055418
plain 657: rows 3, raised 0, area 75696, digest 872032668
plain 658: rows 3, raised 0, area 17647, digest 765837647
plain 659: rows 4, raised 0, area 35886, digest 828933970
plain 660: rows 3, raised 0, area 34611, digest 373403655
plain 661: rows 3, raised 0, area 36465, digest 829451697
plain 662: rows 5, raised 0, area 12330, digest 834060166
plain 663: rows 3, raised 0, area 36511, digest 942662591
plain 664: rows 4, raised 0, area 458, digest 865241534
plain 665: heading 1 too wide
plain 666: no room
plain 667: rows 3, raised 0, area 3640, digest 9792902
plain 668: rows 6, raised 0, area 63920, digest 357541549
plain 669: rows 4, raised 0, area 17170, digest 977404441
plain 670: rows 6, raised 0, area 9793, digest 949323888
plain 671: rows 3, raised 0, area 12205, digest 883280777
plain 672: rows 3, raised 0, area 12931, digest 224834558
plain 673: rows 4, raised 0, area 166518, digest 127064039
plain 674: rows 2, raised 0, area 40, digest 320753965
plain 675: rows 2, raised 0, area 45052, digest 580342211
plain 676: no room
plain 677: rows 4, raised 0, area 19114, digest 838647480
plain 678: rows 3, raised 0, area 50675, digest 765107244
plain 679: rows 3, raised 0, area 120547, digest 617627703
plain 680: rows 3, raised 0, area 14283, digest 675447300
plain 681: rows 4, raised 0, area 148102, digest 198064225
plain 682: rows 1, raised 0, area 36864, digest 532145685
plain 683: rows 1, raised 0, area 8996, digest 159268624
plain 684: rows 4, raised 0, area 76971, digest 180681259
plain 685: rows 2, raised 0, area 20153, digest 858283230
plain 686: rows 6, raised 0, area 43846, digest 614639584
plain 687: rows 4, raised 0, area 65203, digest 535898144
plain 688: rows 2, raised 0, area 2700, digest 506501445
plain 689: no room
plain 690: no room
plain 691: rows 3, raised 0, area 367815, digest 532536369
plain 692: rows 3, raised 0, area 14132, digest 369252782
plain 693: rows 8, raised 0, area 7660, digest 989415827
plain 694: rows 1, raised 0, area 4624, digest 273506831
plain 695: no room
plain 696: rows 3, raised 0, area 4856, digest 500503197
plain 697: no room
plain 698: rows 3, raised 0, area 333, digest 604462102
plain 699: rows 2, raised 0, area 19020, digest 58413175
plain 700: rows 2, raised 0, area 23041, digest 125978180
plain 701: rows 3, raised 0, area 24124, digest 671503323
plain 702: rows 2, raised 0, area 42370, digest 878277442
plain 703: rows 1, raised 0, area 51194, digest 387385786
plain 704: rows 3, raised 0, area 22585, digest 947316399
plain 705: rows 4, raised 0, area 11407, digest 285174057
plain 706: rows 2, raised 0, area 3555, digest 838872480
plain 707: rows 2, raised 0, area 8270, digest 714484794
plain 708: rows 1, raised 0, area 23562, digest 35578017
plain 709: rows 1, raised 0, area 392, digest 929757041
plain 710: rows 1, raised 0, area 24682, digest 836252180
plain 711: mark 7 too thin
plain 712: rows 3, raised 0, area 4012, digest 163748776
plain 713: rows 2, raised 0, area 69098, digest 687188550
plain 714: rows 4, raised 0, area 26746, digest 115081101
plain 715: rows 4, raised 0, area 13702, digest 187608324
plain 716: rows 2, raised 0, area 28960, digest 415454162
plain 717: rows 4, raised 0, area 4990, digest 563419797
plain 718: rows 2, raised 0, area 14850, digest 758807574
plain 719: no room
plain 720: rows 3, raised 0, area 332, digest 936108517
plain 721: rows 2, raised 0, area 8576, digest 823254488
plain 722: no room
plain 723: rows 5, raised 0, area 138574, digest 638354445
plain 724: no room
plain 725: rows 5, raised 0, area 80017, digest 247080047
plain 726: rows 2, raised 0, area 7593, digest 761392006
plain 727: rows 3, raised 0, area 9544, digest 832234213
plain 728: rows 1, raised 0, area 65536, digest 600802391
plain 729: rows 4, raised 0, area 24506, digest 540430276
plain 730: rows 2, raised 0, area 4900, digest 765652925
plain 731: rows 3, raised 0, area 3936, digest 60517314
plain 732: rows 2, raised 0, area 56376, digest 615317153
plain 733: rows 3, raised 0, area 427, digest 543233505
plain 734: rows 3, raised 0, area 3520, digest 206091461
plain 735: no room
plain 736: rows 3, raised 0, area 38203, digest 328377610
plain 737: rows 3, raised 0, area 46159, digest 750587189
plain 738: rows 1, raised 0, area 800, digest 192695394
plain 739: rows 2, raised 0, area 5172, digest 464052114
plain 740: rows 2, raised 0, area 25107, digest 610229527
plain 741: rows 3, raised 0, area 37215, digest 189505885
plain 742: rows 3, raised 0, area 16719, digest 922715107
plain 743: rows 1, raised 0, area 11316, digest 829558992
plain 744: rows 3, raised 0, area 1517, digest 609705275
plain 745: rows 2, raised 0, area 145210, digest 759884755
plain 746: rows 3, raised 0, area 76206, digest 702148990
plain 747: no room
plain 748: rows 3, raised 0, area 834, digest 503689704
plain 749: rows 4, raised 0, area 26834, digest 467231181
plain 750: rows 3, raised 0, area 5132, digest 528269577
plain 751: rows 3, raised 0, area 68818, digest 292677801
plain 752: rows 3, raised 0, area 41364, digest 380265062
plain 753: rows 3, raised 0, area 8736, digest 494868257
plain 754: rows 1, raised 0, area 14227, digest 481156439
plain 755: rows 1, raised 0, area 40328, digest 159954394
plain 756: rows 3, raised 0, area 64778, digest 704877034
plain 757: rows 2, raised 0, area 116369, digest 771349009
plain 758: rows 4, raised 0, area 33489, digest 872995888
plain 759: rows 2, raised 0, area 28628, digest 408891416
plain 760: rows 5, raised 0, area 6919, digest 213664438
plain 761: rows 3, raised 0, area 2112, digest 908208291
plain 762: rows 3, raised 0, area 13087, digest 32500151
plain 763: rows 1, raised 0, area 3012, digest 77920230
plain 764: rows 3, raised 0, area 69044, digest 938973842
plain 765: rows 2, raised 0, area 1478, digest 951972782
plain 766: no room
plain 767: rows 3, raised 0, area 19935, digest 857450484
plain 768: rows 5, raised 0, area 3982, digest 865796260
plain 769: rows 3, raised 0, area 26, digest 236469782
plain 770: rows 3, raised 0, area 1625, digest 1046530
plain 771: rows 2, raised 0, area 47833, digest 549852904
plain 772: rows 3, raised 0, area 461, digest 661914357
plain 773: rows 1, raised 0, area 13500, digest 926492496
plain 774: no room
plain 775: rows 2, raised 0, area 4273, digest 732489869
plain 776: rows 5, raised 0, area 10818, digest 856875550
plain 777: rows 2, raised 0, area 23591, digest 866064200
plain 778: rows 2, raised 0, area 17098, digest 604548179
plain 779: rows 2, raised 0, area 103967, digest 907954106
plain 780: no room
plain 781: rows 5, raised 0, area 24700, digest 131317704
plain 782: rows 10, raised 0, area 37071, digest 569441156
plain 783: rows 1, raised 0, area 672, digest 995246941
plain 784: rows 3, raised 0, area 238, digest 921407571
plain 785: rows 4, raised 0, area 107042, digest 208103409
plain 786: rows 2, raised 0, area 47221, digest 426680218
plain 787: rows 3, raised 0, area 9694, digest 101287512
plain 788: rows 2, raised 0, area 1440, digest 986383534
plain 789: rows 3, raised 0, area 185811, digest 517338340
plain 790: rows 4, raised 0, area 140397, digest 411481022
plain 791: rows 3, raised 0, area 141872, digest 219355067
plain 792: rows 3, raised 0, area 22, digest 245130074
plain 793: rows 3, raised 0, area 31290, digest 581496239
plain 794: rows 5, raised 0, area 22452, digest 659229941
plain 795: rows 2, raised 0, area 19531, digest 14360746
plain 796: rows 3, raised 0, area 757, digest 379145247
plain 797: rows 3, raised 0, area 1901, digest 256449550
plain 798: heading 1 too wide
plain 799: rows 3, raised 0, area 151097, digest 194830764
plain 800: rows 3, raised 0, area 3476, digest 626471381
plain 801: rows 4, raised 0, area 47313, digest 965075818
plain 802: no room
plain 803: rows 2, raised 0, area 44687, digest 326541516
plain 804: rows 1, raised 0, area 174724, digest 702390121
plain 805: rows 3, raised 0, area 174, digest 706684220
plain 806: rows 9, raised 0, area 51532, digest 689868538
plain 807: rows 3, raised 0, area 7704, digest 365491840
plain 808: rows 2, raised 0, area 95012, digest 950701081
plain 809: no room
plain 810: rows 2, raised 0, area 9273, digest 545834991
plain 811: rows 3, raised 0, area 2368, digest 391778179
plain 812: rows 3, raised 0, area 51106, digest 37562949
plain 813: heading 0 too wide
plain 814: rows 2, raised 0, area 19, digest 94819721
plain 815: rows 3, raised 0, area 8620, digest 174126192
plain 816: rows 3, raised 0, area 9356, digest 581339201
plain 817: rows 3, raised 0, area 14639, digest 212315864
plain 818: rows 6, raised 0, area 11398, digest 900288341
plain 819: rows 3, raised 0, area 20466, digest 33010081
plain 820: rows 3, raised 0, area 62402, digest 747027130
plain 821: rows 2, raised 0, area 22719, digest 675484961
plain 822: no room
plain 823: rows 2, raised 0, area 7129, digest 704234177
plain 824: rows 3, raised 0, area 6458, digest 181416329
plain 825: rows 4, raised 0, area 344673, digest 480661854
plain 826: rows 4, raised 0, area 20776, digest 815979376
plain 827: rows 5, raised 0, area 103319, digest 839186081
plain 828: rows 3, raised 0, area 22057, digest 147402923
plain 829: rows 1, raised 0, area 18000, digest 711224809
plain 830: rows 3, raised 0, area 35988, digest 788996888
plain 831: rows 1, raised 0, area 52983, digest 857706574
plain 832: rows 5, raised 0, area 20412, digest 749077008
plain 833: no room
plain 834: no room
plain 835: rows 3, raised 0, area 548, digest 554506103
plain 836: rows 2, raised 0, area 5992, digest 895868644
plain 837: rows 5, raised 0, area 3357, digest 523587340
plain 838: rows 3, raised 0, area 30, digest 901039299
plain 839: rows 3, raised 0, area 14371, digest 631999582
plain 840: rows 3, raised 0, area 42342, digest 629588643
plain 841: rows 6, raised 0, area 42844, digest 687865119
plain 842: rows 2, raised 0, area 11213, digest 600745655
plain 843: rows 4, raised 0, area 38619, digest 237480936
plain 844: rows 3, raised 0, area 27029, digest 441702769
plain 845: no room
plain 846: rows 2, raised 0, area 4852, digest 938892734
plain 847: rows 4, raised 0, area 1072, digest 253355671
plain 848: rows 2, raised 0, area 23002, digest 421502275
plain 849: rows 2, raised 0, area 75904, digest 720290533
plain 850: rows 4, raised 0, area 141891, digest 881423946
plain 851: rows 4, raised 0, area 2982, digest 197693144
plain 852: rows 3, raised 0, area 1886, digest 38061973
plain 853: rows 5, raised 0, area 89018, digest 336479688
plain 854: rows 3, raised 0, area 2053, digest 125678369
plain 855: rows 3, raised 0, area 1398, digest 774443218
plain 856: rows 2, raised 0, area 11365, digest 205937917
plain 857: rows 3, raised 0, area 106575, digest 62327019
plain 858: heading 2 too wide
plain 859: rows 1, raised 0, area 600, digest 531407059
plain 860: rows 4, raised 0, area 89283, digest 122162909
plain 861: rows 5, raised 0, area 9731, digest 902533441
plain 862: rows 3, raised 0, area 1057, digest 719554716
plain 863: rows 3, raised 0, area 3703, digest 428628714
plain 864: rows 3, raised 0, area 5790, digest 702823457
plain 865: no room
plain 866: rows 4, raised 0, area 33392, digest 491877111
plain 867: rows 3, raised 0, area 542, digest 578823235
plain 868: rows 3, raised 0, area 214, digest 739097184
plain 869: no room
plain 870: rows 3, raised 0, area 2807, digest 79900445
plain 871: rows 3, raised 0, area 1609, digest 157759712
plain 872: rows 6, raised 0, area 4338, digest 239640595
plain 873: rows 3, raised 0, area 3945, digest 926904557
plain 874: rows 4, raised 0, area 45980, digest 699221518
plain 875: rows 3, raised 0, area 3564, digest 17838197
plain 876: rows 3, raised 0, area 2150, digest 737004700
plain 877: rows 3, raised 0, area 18900, digest 487344474
plain 878: no room
plain 879: rows 3, raised 0, area 20373, digest 45451741
plain 880: rows 3, raised 0, area 65, digest 294886492
plain 881: rows 3, raised 0, area 130489, digest 218165339
plain 882: rows 1, raised 0, area 3264, digest 336866477
plain 883: rows 1, raised 0, area 23762, digest 897279246
plain 884: rows 2, raised 0, area 10389, digest 503676741
plain 885: rows 3, raised 0, area 176023, digest 674494222
plain 886: rows 1, raised 0, area 141120, digest 896671927
plain 887: rows 3, raised 0, area 6194, digest 164049471
plain 888: rows 2, raised 0, area 9182, digest 482926044
plain 889: rows 3, raised 0, area 5886, digest 411383752
plain 890: rows 1, raised 0, area 14074, digest 14512562
plain 891: rows 3, raised 0, area 19616, digest 351892725
plain 892: rows 1, raised 0, area 6727, digest 344697229
plain 893: rows 7, raised 0, area 15493, digest 97983338
plain 894: rows 3, raised 0, area 15395, digest 612963071
plain 895: rows 3, raised 0, area 6932, digest 428689003
plain 896: rows 3, raised 0, area 11882, digest 849637604
plain 897: no room
plain 898: rows 5, raised 0, area 48948, digest 301014976
plain 899: heading 2 too wide
plain 900: rows 3, raised 0, area 30128, digest 139458746
plain 901: no room
plain 902: rows 7, raised 0, area 27697, digest 61935316
plain 903: rows 3, raised 0, area 1978, digest 168181494
plain 904: rows 3, raised 0, area 13776, digest 451522028
plain 905: rows 3, raised 0, area 53954, digest 259277551
plain 906: rows 3, raised 0, area 26882, digest 876614728
plain 907: rows 5, raised 0, area 121074, digest 646557095
plain 908: no room
plain 909: mark 4 too thin
plain 910: no room
plain 911: rows 4, raised 0, area 80024, digest 68327998
plain 912: no room
plain 913: rows 6, raised 0, area 56509, digest 259095146
plain 914: rows 3, raised 0, area 4935, digest 797665175
plain 915: rows 3, raised 0, area 3807, digest 205958947
plain 916: rows 2, raised 0, area 24089, digest 610789615
plain 917: rows 3, raised 0, area 28106, digest 554548428
plain 918: rows 3, raised 0, area 3346, digest 505341949
plain 919: rows 3, raised 0, area 5155, digest 752657755
plain 920: rows 3, raised 0, area 41201, digest 499869896
plain 921: rows 2, raised 0, area 5073, digest 692085307
plain 922: rows 3, raised 0, area 3647, digest 180884102
plain 923: no room
plain 924: rows 2, raised 0, area 10681, digest 371692563
plain 925: rows 3, raised 0, area 8129, digest 521109475
plain 926: rows 4, raised 0, area 7878, digest 816660914
plain 927: rows 3, raised 0, area 12250, digest 576127615
plain 928: rows 3, raised 0, area 233464, digest 461299214
plain 929: no room
plain 930: rows 3, raised 0, area 7933, digest 34098748
plain 931: rows 1, raised 0, area 154350, digest 822352500
plain 932: rows 4, raised 0, area 34570, digest 836153916
plain 933: rows 3, raised 0, area 17769, digest 188196016
plain 934: rows 3, raised 0, area 11926, digest 980088024
plain 935: rows 2, raised 0, area 2407, digest 698750880
plain 936: rows 3, raised 0, area 22206, digest 527093077
plain 937: rows 2, raised 0, area 111279, digest 11552423
plain 938: rows 2, raised 0, area 260761, digest 450663935
plain 939: rows 3, raised 0, area 75405, digest 721133076
plain 940: rows 3, raised 0, area 60808, digest 720552921
plain 941: rows 3, raised 0, area 4587, digest 191586031
plain 942: no room
plain 943: rows 4, raised 0, area 13144, digest 614769942
plain 944: no room
plain 945: no room
plain 946: rows 3, raised 0, area 12143, digest 999209119
plain 947: rows 2, raised 0, area 43560, digest 453066553
plain 948: rows 2, raised 0, area 668, digest 728098974
plain 949: rows 3, raised 0, area 151743, digest 883273573
plain 950: rows 3, raised 0, area 641, digest 818206359
plain 951: heading 0 too wide
plain 952: rows 3, raised 0, area 44387, digest 750436545
plain 953: no room
plain 954: no room
plain 955: rows 1, raised 0, area 2, digest 569949289
plain 956: rows 2, raised 0, area 28654, digest 741734483
plain 957: rows 3, raised 0, area 2267, digest 161473920
plain 958: rows 2, raised 0, area 53442, digest 196409941
plain 959: rows 1, raised 0, area 227138, digest 954518565
plain 960: rows 2, raised 0, area 44883, digest 155606663
plain 961: rows 1, raised 0, area 46818, digest 564862653
plain 962: rows 2, raised 0, area 45679, digest 864337409
plain 963: no room
plain 964: rows 1, raised 0, area 16900, digest 633146845
plain 965: heading 0 too wide
plain 966: no room
plain 967: rows 3, raised 0, area 11654, digest 187930886
plain 968: rows 1, raised 0, area 45796, digest 179880280
plain 969: rows 1, raised 0, area 2645, digest 937794313
plain 970: rows 3, raised 0, area 28288, digest 83128099
plain 971: rows 5, raised 0, area 28691, digest 726288744
plain 972: rows 2, raised 0, area 42096, digest 137505375
plain 973: no room
plain 974: rows 8, raised 0, area 57569, digest 325165547
plain 975: rows 2, raised 0, area 49536, digest 673223843
plain 976: rows 1, raised 0, area 6516, digest 192784080
plain 977: rows 1, raised 0, area 8732, digest 573646047
plain 978: rows 3, raised 0, area 4631, digest 518803650
plain 979: rows 3, raised 0, area 12563, digest 636434459
plain 980: rows 2, raised 0, area 335, digest 510909499
plain 981: rows 3, raised 0, area 14232, digest 40611892
plain 982: rows 3, raised 0, area 131187, digest 619145247
plain 983: rows 9, raised 0, area 14135, digest 225613598
plain 984: mark 1 too thin
plain 985: rows 4, raised 0, area 187098, digest 491306301
plain 986: rows 3, raised 0, area 7134, digest 726740154
plain 987: rows 1, raised 0, area 13456, digest 901314994
plain 988: no room
plain 989: rows 2, raised 0, area 59520, digest 876549803
plain 990: rows 5, raised 0, area 88531, digest 440407532
plain 991: rows 2, raised 0, area 40482, digest 859905484
plain 992: mark 2 too thin
plain 993: rows 2, raised 0, area 19874, digest 18325598
plain 994: no room
plain 995: rows 2, raised 0, area 5482, digest 609306141
plain 996: rows 1, raised 0, area 38720, digest 191639662
plain 997: rows 2, raised 0, area 303, digest 281782793
plain 998: rows 2, raised 0, area 32592, digest 288796353
plain 999: rows 3, raised 0, area 249, digest 47528237
