station,time_ms,potential_mv
TS-101,0,-1184.9
TS-101,50,-1184.3
TS-101,100,-1185.7
TS-101,150,-1184.5
TS-101,200,-1183.6
TS-101,250,-1184.4
TS-101,300,-1182.7
TS-101,350,-1186.3
TS-101,400,-1184.9
TS-101,450,-1186.1
TS-101,500,-1186.2
TS-101,550,-1185.3
TS-101,600,-1184.7
TS-101,650,-1184.4
TS-101,700,-1184.2
TS-101,750,-1181.6
TS-101,800,-1183.7
TS-101,850,-1187.4
TS-101,900,-1184.7
TS-101,950,-1185.9
TS-101,1000,-1185.8
TS-101,1050,-1183.0
TS-101,1100,-1185.3
TS-101,1150,-1187.9
TS-101,1200,-1184.5
TS-101,1250,-1185.4
TS-101,1300,-1186.8
TS-101,1350,-1186.4
TS-101,1400,-1185.9
TS-101,1450,-1185.0
TS-101,1500,-1185.6
TS-101,1550,-1184.9
TS-101,1600,-1182.2
TS-101,1650,-1186.2
TS-101,1700,-1186.2
TS-101,1750,-1185.4
TS-101,1800,-1183.4
TS-101,1850,-1186.1
TS-101,1900,-1182.8
TS-101,1950,-1187.0
TS-101,2000,-1186.5
TS-101,2050,-1185.1
TS-101,2100,-1186.3
TS-101,2150,-1185.9
TS-101,2200,-1184.3
TS-101,2250,-1183.9
TS-101,2300,-1184.8
TS-101,2350,-1185.4
TS-101,2400,-1183.0
TS-101,2450,-1184.4
TS-101,2500,-1185.4
TS-101,2550,-1183.2
TS-101,2600,-1186.4
TS-101,2650,-1184.8
TS-101,2700,-1184.0
TS-101,2750,-1185.0
TS-101,2800,-1185.9
TS-101,2850,-1184.5
TS-101,2900,-1185.8
TS-101,2950,-1185.9
TS-101,3000,-463.5
TS-101,3050,-714.5
TS-101,3100,-827.8
TS-101,3150,-873.3
TS-101,3200,-895.4
TS-101,3250,-905.4
TS-101,3300,-908.0
TS-101,3350,-910.3
TS-101,3400,-911.2
TS-101,3450,-913.8
TS-101,3500,-911.8
TS-101,3550,-910.6
TS-101,3600,-911.2
TS-101,3650,-910.5
TS-101,3700,-909.8
TS-101,3750,-911.4
TS-101,3800,-909.0
TS-101,3850,-914.3
TS-101,3900,-912.4
TS-101,3950,-915.8
TS-101,4000,-1633.8
TS-101,4050,-1380.4
TS-101,4100,-1267.5
TS-101,4150,-1222.5
TS-101,4200,-1204.1
TS-101,4250,-1190.1
TS-101,4300,-1190.0
TS-101,4350,-1188.2
TS-101,4400,-1185.8
TS-101,4450,-1184.3
TS-101,4500,-1185.9
TS-101,4550,-1184.8
TS-101,4600,-1187.8
TS-101,4650,-1182.4
TS-101,4700,-1185.1
TS-101,4750,-1184.8
TS-101,4800,-1184.1
TS-101,4850,-1184.7
TS-101,4900,-1184.7
TS-101,4950,-1186.4
TS-101,5000,-1185.2
TS-101,5050,-1184.3
TS-101,5100,-1183.4
TS-101,5150,-1185.2
TS-101,5200,-1184.9
TS-101,5250,-1184.5
TS-101,5300,-1184.1
TS-101,5350,-1184.7
TS-101,5400,-1185.4
TS-101,5450,-1185.8
TS-101,5500,-1183.3
TS-101,5550,-1184.6
TS-101,5600,-1185.0
TS-101,5650,-1179.8
TS-101,5700,-1183.7
TS-101,5750,-1183.7
TS-101,5800,-1184.8
TS-101,5850,-1186.5
TS-101,5900,-1183.3
TS-101,5950,-1185.1
TS-101,6000,-1184.9
TS-101,6050,-1183.5
TS-101,6100,-1183.5
TS-101,6150,-1184.6
TS-101,6200,-1185.0
TS-101,6250,-1181.9
TS-101,6300,-1184.1
TS-101,6350,-1186.5
TS-101,6400,-1183.9
TS-101,6450,-1184.8
TS-101,6500,-1185.0
TS-101,6550,-1184.0
TS-101,6600,-1184.6
TS-101,6650,-1182.0
TS-101,6700,-1184.7
TS-101,6750,-1184.6
TS-101,6800,-1183.3
TS-101,6850,-1185.8
TS-101,6900,-1183.5
TS-101,6950,-1185.1
TS-101,7000,-460.2
TS-101,7050,-717.7
TS-101,7100,-826.4
TS-101,7150,-877.5
TS-101,7200,-1635.7
TS-101,7250,-1380.5
TS-101,7300,-1269.3
TS-101,7350,-1219.0
TS-101,7400,-1198.3
TS-101,7450,-1194.0
TS-101,7500,-1189.2
TS-101,7550,-1184.4
TS-101,7600,-1184.9
TS-101,7650,-1187.3
TS-101,7700,-1184.4
TS-101,7750,-1186.7
TS-101,7800,-1186.3
TS-101,7850,-1186.9
TS-101,7900,-1185.4
TS-101,7950,-1181.6
TS-101,8000,-1184.4
TS-101,8050,-1185.2
TS-101,8100,-1181.2
TS-101,8150,-1185.7
TS-101,8200,-1185.2
TS-101,8250,-1185.4
TS-101,8300,-1184.4
TS-101,8350,-1185.5
TS-101,8400,-1182.8
TS-101,8450,-1185.4
TS-101,8500,-1184.2
TS-101,8550,-1184.7
TS-101,8600,-1186.3
TS-101,8650,-1186.5
TS-101,8700,-1185.1
TS-101,8750,-1188.4
TS-101,8800,-1185.0
TS-101,8850,-1184.9
TS-101,8900,-1184.8
TS-101,8950,-1185.1
TS-101,9000,-1184.5
TS-101,9050,-1185.5
TS-101,9100,-1184.0
TS-101,9150,-1187.4
TS-101,9200,-1183.6
TS-101,9250,-1186.3
TS-101,9300,-1184.3
TS-101,9350,-1185.7
TS-101,9400,-1185.6
TS-101,9450,-1186.2
TS-101,9500,-1183.0
TS-101,9550,-1186.6
TS-101,9600,-1186.8
TS-101,9650,-1184.7
TS-101,9700,-1184.6
TS-101,9750,-1184.9
TS-101,9800,-1186.4
TS-101,9850,-1186.0
TS-101,9900,-1183.6
TS-101,9950,-1186.5
TS-101,10000,-1184.1
TS-101,10050,-1183.9
TS-101,10100,-1184.8
TS-101,10150,-1186.8
TS-101,10200,-459.1
TS-101,10250,-716.2
TS-101,10300,-826.7
TS-101,10350,-875.6
TS-101,10400,-897.4
TS-101,10450,-905.4
TS-101,10500,-908.7
TS-101,10550,-911.9
TS-101,10600,-911.3
TS-101,10650,-910.0
TS-101,10700,-911.2
TS-101,10750,-912.1
TS-101,10800,-910.4
TS-101,10850,-910.6
TS-101,10900,-910.6
TS-101,10950,-913.2
TS-101,11000,-914.7
TS-101,11050,-910.8
TS-101,11100,-911.9
TS-101,11150,-912.6
TS-101,11200,-1634.3
TS-101,11250,-1381.2
TS-101,11300,-1270.9
TS-101,11350,-1219.2
TS-101,11400,-1203.4
TS-101,11450,-1190.7
TS-102,0,-1038.5
TS-102,50,-1037.3
TS-102,100,-1039.6
TS-102,150,-1039.2
TS-102,200,-1041.4
TS-102,250,-1040.0
TS-102,300,-1043.1
TS-102,350,-1040.8
TS-102,400,-1040.0
TS-102,450,-1040.2
TS-102,500,-1040.7
TS-102,550,-1038.3
TS-102,600,-1042.4
TS-102,650,-1039.8
TS-102,700,-1040.6
TS-102,750,-1039.9
TS-102,800,-1039.9
TS-102,850,-1037.1
TS-102,900,-1041.6
TS-102,950,-1038.0
TS-102,1000,-1037.9
TS-102,1050,-1040.2
TS-102,1100,-1040.9
TS-102,1150,-1041.8
TS-102,1200,-1041.3
TS-102,1250,-1036.9
TS-102,1300,-1043.2
TS-102,1350,-1039.3
TS-102,1400,-1041.0
TS-102,1450,-1037.2
TS-102,1500,-1039.5
TS-102,1550,-1042.0
TS-102,1600,-1040.8
TS-102,1650,-1039.7
TS-102,1700,-1039.8
TS-102,1750,-1041.4
TS-102,1800,-1040.4
TS-102,1850,-1040.7
TS-102,1900,-1039.3
TS-102,1950,-1039.6
TS-102,2000,-1039.7
TS-102,2050,-1040.9
TS-102,2100,-1038.8
TS-102,2150,-1040.8
TS-102,2200,-1041.2
TS-102,2250,-1040.6
TS-102,2300,-1040.5
TS-102,2350,-1040.5
TS-102,2400,-1042.9
TS-102,2450,-1038.0
TS-102,2500,-1039.1
TS-102,2550,-1038.0
TS-102,2600,-1040.6
TS-102,2650,-1038.9
TS-102,2700,-1039.7
TS-102,2750,-1040.0
TS-102,2800,-1037.3
TS-102,2850,-1040.9
TS-102,2900,-1039.1
TS-102,2950,-1042.6
TS-102,3000,-387.2
TS-102,3050,-642.7
TS-102,3100,-754.5
TS-102,3150,-801.9
TS-102,3200,-825.1
TS-102,3250,-832.6
TS-102,3300,-834.7
TS-102,3350,-840.6
TS-102,3400,-835.8
TS-102,3450,-836.3
TS-102,3500,-839.0
TS-102,3550,-840.2
TS-102,3600,-840.1
TS-102,3650,-839.9
TS-102,3700,-839.1
TS-102,3750,-834.7
TS-102,3800,-839.7
TS-102,3850,-836.9
TS-102,3900,-836.1
TS-102,3950,-839.4
TS-102,4000,-1490.4
TS-102,4050,-1234.6
TS-102,4100,-1126.0
TS-102,4150,-1075.1
TS-102,4200,-1052.8
TS-102,4250,-1047.0
TS-102,4300,-1044.3
TS-102,4350,-1040.4
TS-102,4400,-1040.1
TS-102,4450,-1041.4
TS-102,4500,-1040.3
TS-102,4550,-1039.9
TS-102,4600,-1039.3
TS-102,4650,-1038.3
TS-102,4700,-1040.7
TS-102,4750,-1041.9
TS-102,4800,-1042.4
TS-102,4850,-1037.2
TS-102,4900,-1040.6
TS-102,4950,-1040.6
TS-102,5000,-1036.3
TS-102,5050,-1038.3
TS-102,5100,-1036.6
TS-102,5150,-1040.3
TS-102,5200,-1041.0
TS-102,5250,-1040.8
TS-102,5300,-1039.0
TS-102,5350,-1039.4
TS-102,5400,-1039.4
TS-102,5450,-1036.6
TS-102,5500,-1038.0
TS-102,5550,-1041.6
TS-102,5600,-1039.3
TS-102,5650,-1039.1
TS-102,5700,-1041.1
TS-102,5750,-1036.5
TS-102,5800,-1038.6
TS-102,5850,-1037.7
TS-102,5900,-1040.8
TS-102,5950,-1041.7
TS-102,6000,-1038.9
TS-102,6050,-1040.3
TS-102,6100,-1040.9
TS-102,6150,-1040.1
TS-102,6200,-1039.7
TS-102,6250,-1039.8
TS-102,6300,-1040.3
TS-102,6350,-1039.3
TS-102,6400,-1035.6
TS-102,6450,-1038.2
TS-102,6500,-1040.8
TS-102,6550,-1036.9
TS-102,6600,-1040.7
TS-102,6650,-1042.3
TS-102,6700,-1042.1
TS-102,6750,-1043.1
TS-102,6800,-1038.3
TS-102,6850,-1041.7
TS-102,6900,-1042.1
TS-102,6950,-1040.8
TS-102,7000,-388.3
TS-102,7050,-644.3
TS-102,7100,-753.9
TS-102,7150,-801.1
TS-102,7200,-821.0
TS-102,7250,-832.5
TS-102,7300,-834.1
TS-102,7350,-836.3
TS-102,7400,-836.6
TS-102,7450,-838.6
TS-102,7500,-839.7
TS-102,7550,-836.5
TS-102,7600,-837.1
TS-102,7650,-839.0
TS-102,7700,-839.2
TS-102,7750,-837.0
TS-102,7800,-835.0
TS-102,7850,-837.5
TS-102,7900,-834.2
TS-102,7950,-837.5
TS-102,8000,-1489.5
TS-102,8050,-1234.9
TS-102,8100,-1123.4
TS-102,8150,-1079.2
TS-102,8200,-1055.8
TS-102,8250,-1045.1
