crowded 0: rows 6, raised 7, area 217409, digest 864267390
crowded 1: rows 9, raised 13, area 75897, digest 363309499
crowded 2: rows 6, raised 25, area 122774, digest 463752711
crowded 3: rows 7, raised 4, area 170517, digest 435752768
crowded 4: rows 11, raised 16, area 159257, digest 246810567
crowded 5: rows 6, raised 5, area 148155, digest 538972205
crowded 6: rows 9, raised 4, area 76988, digest 578861652
crowded 7: rows 6, raised 8, area 98682, digest 452427714
crowded 8: rows 5, raised 2, area 301771, digest 109023455
crowded 9: rows 6, raised 12, area 141813, digest 563237566
crowded 10: rows 7, raised 7, area 151136, digest 771117904
crowded 11: rows 4, raised 9, area 80753, digest 539308147
crowded 12: rows 4, raised 4, area 89779, digest 127261254
crowded 13: rows 5, raised 9, area 65448, digest 849513300
crowded 14: rows 9, raised 5, area 83933, digest 779434427
crowded 15: rows 7, raised 1, area 218626, digest 92713894
crowded 16: rows 11, raised 17, area 124207, digest 928348441
crowded 17: rows 10, raised 25, area 76473, digest 792035635
crowded 18: rows 10, raised 10, area 225938, digest 112006348
crowded 19: rows 6, raised 12, area 67275, digest 373157300
crowded 20: rows 7, raised 2, area 157835, digest 364123306
crowded 21: rows 8, raised 6, area 148222, digest 922887746
crowded 22: rows 10, raised 17, area 85707, digest 488949887
crowded 23: rows 11, raised 9, area 100926, digest 742193736
crowded 24: rows 4, raised 4, area 81217, digest 925606804
crowded 25: rows 10, raised 3, area 128045, digest 263046097
crowded 26: rows 5, raised 18, area 82391, digest 690196313
crowded 27: rows 9, raised 2, area 382294, digest 729519633
crowded 28: rows 8, raised 11, area 217188, digest 702567496
crowded 29: rows 6, raised 1, area 183952, digest 289790434
crowded 30: rows 8, raised 6, area 304452, digest 787602032
crowded 31: rows 5, raised 6, area 119616, digest 335279520
crowded 32: rows 8, raised 6, area 80014, digest 585972323
crowded 33: rows 8, raised 14, area 146082, digest 880101383
crowded 34: rows 6, raised 11, area 77975, digest 938173152
crowded 35: rows 13, raised 9, area 147729, digest 130282489
crowded 36: rows 8, raised 14, area 75313, digest 762361
crowded 37: rows 6, raised 4, area 194046, digest 913525439
crowded 38: rows 9, raised 5, area 177593, digest 972360744
crowded 39: rows 11, raised 17, area 83503, digest 442252968
crowded 40: rows 11, raised 6, area 117063, digest 617889277
crowded 41: rows 5, raised 8, area 87572, digest 83525526
crowded 42: rows 8, raised 19, area 98712, digest 299855691
crowded 43: rows 11, raised 10, area 129775, digest 138975464
crowded 44: rows 11, raised 10, area 193053, digest 44848359
crowded 45: rows 7, raised 17, area 98114, digest 593672588
crowded 46: rows 6, raised 5, area 199505, digest 353498847
crowded 47: rows 5, raised 12, area 75273, digest 214265429
crowded 48: rows 12, raised 24, area 92925, digest 722468585
crowded 49: rows 4, raised 3, area 106313, digest 418313381
crowded 50: rows 9, raised 3, area 137458, digest 10487814
crowded 51: rows 9, raised 5, area 177150, digest 891229495
crowded 52: rows 7, raised 19, area 74086, digest 751977021
crowded 53: rows 6, raised 2, area 182349, digest 133642345
crowded 54: rows 7, raised 12, area 227580, digest 769414472
crowded 55: rows 6, raised 7, area 36637, digest 363715676
crowded 56: rows 9, raised 16, area 75538, digest 262478506
crowded 57: rows 5, raised 3, area 139792, digest 393776850
crowded 58: rows 6, raised 3, area 253320, digest 634147462
crowded 59: rows 7, raised 9, area 126404, digest 411461262
