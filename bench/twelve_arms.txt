# The bars of examples/marimba.txt, under twelve arms of mixed widths, speeds and delays.

rail naturals length 1800
arm n1 width 90 speed 1000 delay 55
arm n2 width 80 speed 1200 delay 50
arm n3 width 85 speed 1100 delay 45
arm n4 width 70 speed 1400 delay 40
arm n5 width 75 speed 1300 delay 45
arm n6 width 60 speed 1700 delay 30
arm n7 width 70 speed 1600 delay 35
arm n8 width 55 speed 1900 delay 25
bar A2 at 60
bar B2 at 120
bar C3 at 180
bar D3 at 240
bar E3 at 300
bar F3 at 360
bar G3 at 420
bar A3 at 480
bar B3 at 540
bar C4 at 600
bar D4 at 660
bar E4 at 720
bar F4 at 780
bar G4 at 840
bar A4 at 900
bar B4 at 960
bar C5 at 1020
bar D5 at 1080
bar E5 at 1140
bar F5 at 1200
bar G5 at 1260
bar A5 at 1320
bar B5 at 1380
bar C6 at 1440
bar D6 at 1500
bar E6 at 1560
bar F6 at 1620
bar G6 at 1680
bar A6 at 1740

rail sharps length 1800
arm s1 width 85 speed 1100 delay 50
arm s2 width 80 speed 1300 delay 45
arm s3 width 65 speed 1500 delay 35
arm s4 width 70 speed 1600 delay 30
bar A#2 at 90
bar C#3 at 210
bar D#3 at 270
bar F#3 at 390
bar G#3 at 450
bar A#3 at 510
bar C#4 at 630
bar D#4 at 690
bar F#4 at 810
bar G#4 at 870
bar A#4 at 930
bar C#5 at 1050
bar D#5 at 1110
bar F#5 at 1230
bar G#5 at 1290
bar A#5 at 1350
bar C#6 at 1470
bar D#6 at 1530
bar F#6 at 1650
bar G#6 at 1710
