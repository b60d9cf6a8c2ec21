file,frequency,temperature,volume,timeout,station
monday.bin,146.52,21.5,12,300,42
tuesday.bin,433.125,-4.5,12,45,107
friday.bin,145.8,18,30,1200,9
