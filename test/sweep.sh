#!/bin/sh
# Sweeps from 10 °C down to 0.0001 °C, eight to a decade, and then tries three more long listings.
# Each row is a tolerance, the exit code, the checksum and size of what's printed, and any options.
# No tuning may change them.
set -e

while read -r tolerance code checksum size options; do
  for cores in 1 4; do
    status=0
    STET_CORES=$cores "$PROGRAM" "$tolerance" $options >printed 2>&1 || status=$?
    if [ "$status $(cksum <printed)" != "$code $checksum $size" ]; then
      echo "at $tolerance $options on $cores cores, it exited with $status and printed:"
      cat printed
      exit 1
    fi
  done
done <<END
10.000000 0 4269409850 901
7.498942 0 2413786609 982
5.623413 0 2445257596 982
4.216965 0 1656441956 982
3.162278 0 2041549299 1059
2.371374 0 1613334789 1059
1.778279 0 2793698825 1135
1.333521 0 2837843853 1135
1.000000 0 1525842721 1212
0.749894 0 1345246944 1290
0.562341 0 3406452432 1290
0.421697 0 1451711570 1367
0.316228 0 394909600 1367
0.237137 0 1125988713 1457
0.177828 0 1452949174 1548
0.133352 0 1493048985 1627
0.100000 0 4203179613 1802
0.074989 0 2101535077 1714
0.056234 0 2457578514 1801
0.042170 0 1333608540 1887
0.031623 0 506423099 2052
0.023714 0 1550884131 2222
0.017783 0 2414493737 1973
0.013335 0 1434680897 1973
0.010000 0 3926479689 2058
0.007499 0 3151457638 2058
0.005623 0 1615944428 2143
0.004217 0 1153384042 2225
0.003162 0 876592300 2225
0.002371 0 1399107161 2311
0.001778 0 1465785846 2311
0.001334 0 852634635 2395
0.001000 0 4168195297 2481
0.000750 0 1595662178 2481
0.000562 0 498686881 2568
0.000422 0 495294485 2648
0.000316 0 2590335824 2651
0.000237 1 3473534289 50
0.000178 1 752033525 50
0.000133 1 3830821823 50
0.000100 1 3645796050 50
0.000245 0 1846880231 2924
0.000244 0 3831547783 2951 --trim 0.003757
0.010000 0 872515745 2035 --table-bytes=100
END
