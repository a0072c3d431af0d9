SUMMARY
  From Bensi to Thang Gompa is 5 stages.
  Sent: 49 packages, 102.2 kg, in 6 loads.
  The last load arrives on day 15. Everyone is home and rested after day 18.
  Not sent: 3 packages.

NOT SENT
  Item          Urgency  Packages  Why
  Lab reagents  routine         2  no relay was found that's quick enough for a spare cold box
  Generator     routine         1  too heavy: no load over 21.4 kg can go the whole way

ARRIVALS
  Item               Urgency  Packages  Day  Loads
  Measles vaccine    urgent     8 of 8    5  1
  Insulin            urgent   10 of 10    5  1
  Oxygen cylinder    urgent     1 of 2    5  2
  Oxygen cylinder    urgent     1 of 2    7  3
  Antibiotics        urgent     4 of 4    5  1
  Saline, case of 6  soon       1 of 4    5  2
  Saline, case of 6  soon       1 of 4    7  3
  Saline, case of 6  soon       2 of 4   13  4, 5
  Dressings          soon       4 of 6    5  1, 2
  Dressings          soon       2 of 6    7  3
  Rice               routine    2 of 3   13  4, 5
  Rice               routine    1 of 3   15  6
  Soap               routine  12 of 12   15  6

LOADS
  Load 1: 21.2 kg, arrives on day 5
    Long-range box, packed on day 1, uses 120 of 144 cold hours:
      10 x Insulin
      8 x Measles vaccine
    4 x Antibiotics
    1 x Dressings
    Bishnu Rai takes it from Bensi on day 1 to Phedi on day 2.
    Dawa Sherpa takes it from Phedi on day 3 to Thang Gompa on day 5.

  Load 2: 21.1 kg, arrives on day 5
    1 x Oxygen cylinder
    1 x Saline, case of 6
    3 x Dressings
    Maya Tamang takes it from Bensi on day 1 to Phedi on day 2.
    Pemba Lama takes it from Phedi on day 3 to Thang Gompa on day 5.

  Load 3: 19.9 kg, arrives on day 7
    1 x Oxygen cylinder
    1 x Saline, case of 6
    2 x Dressings
    Kiran Magar takes it from Bensi on day 3 to Phedi on day 4.
    Tsering Dolma takes it from Phedi on day 5 to Thang Gompa on day 7.

  Load 4: 16.5 kg, arrives on day 13
    1 x Saline, case of 6
    1 x Rice
    Bishnu Rai takes it from Bensi on day 6 to Phedi on day 7.
    Dawa Sherpa takes it from Phedi on day 11 to Thang Gompa on day 13.

  Load 5: 16.5 kg, arrives on day 13
    1 x Rice
    1 x Saline, case of 6
    Maya Tamang takes it from Bensi on day 6 to Phedi on day 7.
    Pemba Lama takes it from Phedi on day 11 to Thang Gompa on day 13.

  Load 6: 16 kg, arrives on day 15
    1 x Rice
    12 x Soap
    Bishnu Rai takes it from Bensi on day 11 to Phedi on day 12.
    Tsering Dolma takes it from Phedi on day 13 to Thang Gompa on day 15.

JOURNEYS
  Bishnu Rai of Bensi, with 3 kg of gear
    Day  Journey          Load  Load kg  Buy  Rations  Total kg  Agreed kg  Night
      1  Bensi to Dobhan     1     21.2    -        -      24.2         30  lodge
      2  Dobhan to Phedi     1     21.2    -        -      24.2         30  lodge
      3  Phedi to Dobhan     -        -    -        -         3         30  lodge
      4  Dobhan to Bensi     -        -    -        -         3         30  home
      5  Rest at Bensi       -        -    -        -         -          -  home
      6  Bensi to Dobhan     4     16.5    -        -      19.5         30  lodge
      7  Dobhan to Phedi     4     16.5    -        -      19.5         30  lodge
      8  Phedi to Dobhan     -        -    -        -         3         30  lodge
      9  Dobhan to Bensi     -        -    -        -         3         30  home
     10  Rest at Bensi       -        -    -        -         -          -  home
     11  Bensi to Dobhan     6       16    -        -        19         30  lodge
     12  Dobhan to Phedi     6       16    -        -        19         30  lodge
     13  Phedi to Dobhan     -        -    -        -         3         30  lodge
     14  Dobhan to Bensi     -        -    -        -         3         30  home
     15  Rest at Bensi       -        -    -        -         -          -  home
    Pay: 30,111.00 for 15 days

  Maya Tamang of Bensi, with 3 kg of gear
    Day  Journey          Load  Load kg  Buy  Rations  Total kg  Agreed kg  Night
      1  Bensi to Dobhan     2     21.1    -        -      24.1         26  lodge
      2  Dobhan to Phedi     2     21.1    -        -      24.1         26  lodge
      3  Phedi to Dobhan     -        -    -        -         3         26  lodge
      4  Dobhan to Bensi     -        -    -        -         3         26  home
      5  Rest at Bensi       -        -    -        -         -          -  home
      6  Bensi to Dobhan     5     16.5    -        -      19.5         26  lodge
      7  Dobhan to Phedi     5     16.5    -        -      19.5         26  lodge
      8  Phedi to Dobhan     -        -    -        -         3         26  lodge
      9  Dobhan to Bensi     -        -    -        -         3         26  home
     10  Rest at Bensi       -        -    -        -         -          -  home
    Pay: 20,128.00 for 10 days

  Kiran Magar of Salleri, with 3 kg of gear
    Day  Journey            Load  Load kg  Buy  Rations  Total kg  Agreed kg  Night
      1  Salleri to Dobhan     -        -    -        -         3         30  lodge
      2  Dobhan to Bensi       -        -    -        -         3         30  lodge
      3  Bensi to Dobhan       3     19.9    -        -      22.9         30  lodge
      4  Dobhan to Phedi       3     19.9    -        -      22.9         30  lodge
      5  Rest at Phedi         -        -    -        -         -          -  lodge
      6  Phedi to Dobhan       -        -    -        -         3         30  lodge
      7  Dobhan to Salleri     -        -    -        -         3         30  home
      8  Rest at Salleri       -        -    -        -         -          -  home
    Pay: 16,597.00 for 8 days

  Dawa Sherpa of Phedi, with 5 kg of gear
    Day  Journey                Load  Load kg  Buy  Rations  Total kg  Agreed kg  Night
      3  Phedi to High Camp        1     21.2    2        2      27.8         28  camp
      4  High Camp to Kharka       1     21.2    -        1        27         28  lodge
      5  Kharka to Thang Gompa     1     21.2    -        -      26.2         32  lodge
      6  Thang Gompa to Kharka     -        -    3        3       7.4         32  lodge
      7  Rest at Kharka            -        -    -        3         -          -  lodge
      8  Kharka to High Camp       -        -    -        2       6.6         28  camp
      9  High Camp to Phedi        -        -    -        1       5.8         28  home
     10  Rest at Phedi             -        -    -        -         -          -  home
     11  Phedi to High Camp        4     16.5    2        2      23.1         28  camp
     12  High Camp to Kharka       4     16.5    -        1      22.3         28  lodge
     13  Kharka to Thang Gompa     4     16.5    -        -      21.5         32  lodge
     14  Thang Gompa to Kharka     -        -    3        3       7.4         32  lodge
     15  Rest at Kharka            -        -    -        3         -          -  lodge
     16  Kharka to High Camp       -        -    -        2       6.6         28  camp
     17  High Camp to Phedi        -        -    -        1       5.8         28  home
     18  Rest at Phedi             -        -    -        -         -          -  home
    Pay: 32,939.00 for 16 days

  Pemba Lama of Phedi, with 5 kg of gear
    Day  Journey                Load  Load kg  Buy  Rations  Total kg  Agreed kg  Night
      3  Phedi to High Camp        2     21.1    2        2      27.7         28  camp
      4  High Camp to Kharka       2     21.1    -        1      26.9         28  lodge
      5  Kharka to Thang Gompa     2     21.1    -        -      26.1         30  lodge
      6  Thang Gompa to Kharka     -        -    3        3       7.4         30  lodge
      7  Rest at Kharka            -        -    -        3         -          -  lodge
      8  Kharka to High Camp       -        -    -        2       6.6         28  camp
      9  High Camp to Phedi        -        -    -        1       5.8         28  home
     10  Rest at Phedi             -        -    -        -         -          -  home
     11  Phedi to High Camp        5     16.5    2        2      23.1         28  camp
     12  High Camp to Kharka       5     16.5    -        1      22.3         28  lodge
     13  Kharka to Thang Gompa     5     16.5    -        -      21.5         30  lodge
     14  Thang Gompa to Kharka     -        -    3        3       7.4         30  lodge
     15  Rest at Kharka            -        -    -        3         -          -  lodge
     16  Kharka to High Camp       -        -    -        2       6.6         28  camp
     17  High Camp to Phedi        -        -    -        1       5.8         28  home
     18  Rest at Phedi             -        -    -        -         -          -  home
    Pay: 32,932.00 for 16 days

  Tsering Dolma of Thang Gompa, with 4 kg of gear
    Day  Journey                Load  Load kg  Buy  Rations  Total kg  Agreed kg  Night
      1  Thang Gompa to Kharka     -        -    2        2       5.6         27  lodge
      2  Kharka to High Camp       -        -    -        2       5.6         27  camp
      3  High Camp to Phedi        -        -    -        1       4.8         27  lodge
      4  Rest at Phedi             -        -    -        -         -          -  lodge
      5  Phedi to High Camp        3     19.9    2        2      25.5         27  camp
      6  High Camp to Kharka       3     19.9    -        1      24.7         27  lodge
      7  Kharka to Thang Gompa     3     19.9    -        -      23.9         27  home
      8  Rest at Thang Gompa       -        -    -        -         -          -  home
      9  Thang Gompa to Kharka     -        -    2        2       5.6         27  lodge
     10  Kharka to High Camp       -        -    -        2       5.6         27  camp
     11  High Camp to Phedi        -        -    -        1       4.8         27  lodge
     12  Rest at Phedi             -        -    -        -         -          -  lodge
     13  Phedi to High Camp        6       16    2        2      21.6         27  camp
     14  High Camp to Kharka       6       16    -        1      20.8         27  lodge
     15  Kharka to Thang Gompa     6       16    -        -        20         27  home
     16  Rest at Thang Gompa       -        -    -        -         -          -  home
    Pay: 34,513.00 for 16 days

PAY
  Porter         Trips  Days       Wages   Carrying    Rations     Lodges       Total
  Bishnu Rai         3    15   22,500.00   1,611.00       0.00   6,000.00   30,111.00
  Maya Tamang        2    10   15,000.00   1,128.00       0.00   4,000.00   20,128.00
  Kiran Magar        1     8   12,000.00     597.00       0.00   4,000.00   16,597.00
  Dawa Sherpa        2    16   24,000.00   2,639.00   4,500.00   1,800.00   32,939.00
  Pemba Lama         2    16   24,000.00   2,632.00   4,500.00   1,800.00   32,932.00
  Tsering Dolma      2    16   24,000.00   2,513.00   3,600.00   4,400.00   34,513.00
  Everyone          12    81  121,500.00  11,120.00  12,600.00  22,000.00  167,220.00

NIGHTS
  Each night accounts for all 52 packages. The count at the road end includes 3 not sent.
  Night 1: 24 at Bensi, 28 on the trail, 0 at Thang Gompa
    Load 1 (23 packages) is at Dobhan with Bishnu Rai.
    Load 2 (5 packages) is at Dobhan with Maya Tamang.
  Night 2: 24 at Bensi, 28 on the trail, 0 at Thang Gompa
    Load 1 (23 packages) is at Phedi with Bishnu Rai.
    Load 2 (5 packages) is at Phedi with Maya Tamang.
  Night 3: 20 at Bensi, 32 on the trail, 0 at Thang Gompa
    Load 1 (23 packages) is at High Camp with Dawa Sherpa.
    Load 2 (5 packages) is at High Camp with Pemba Lama.
    Load 3 (4 packages) is at Dobhan with Kiran Magar.
  Night 4: 20 at Bensi, 32 on the trail, 0 at Thang Gompa
    Load 1 (23 packages) is at Kharka with Dawa Sherpa.
    Load 2 (5 packages) is at Kharka with Pemba Lama.
    Load 3 (4 packages) is at Phedi with Kiran Magar.
  Night 5: 20 at Bensi, 4 on the trail, 28 at Thang Gompa
    Load 3 (4 packages) is at High Camp with Tsering Dolma.
  Night 6: 16 at Bensi, 8 on the trail, 28 at Thang Gompa
    Load 3 (4 packages) is at Kharka with Tsering Dolma.
    Load 4 (2 packages) is at Dobhan with Bishnu Rai.
    Load 5 (2 packages) is at Dobhan with Maya Tamang.
  Night 7: 16 at Bensi, 4 on the trail, 32 at Thang Gompa
    Load 4 (2 packages) is at Phedi with Bishnu Rai.
    Load 5 (2 packages) is at Phedi with Maya Tamang.
  Night 8: 16 at Bensi, 4 on the trail, 32 at Thang Gompa
    Load 4 (2 packages) is at Phedi with the lodge keeper.
    Load 5 (2 packages) is at Phedi with the lodge keeper.
  Night 9: 16 at Bensi, 4 on the trail, 32 at Thang Gompa
    Load 4 (2 packages) is at Phedi with the lodge keeper.
    Load 5 (2 packages) is at Phedi with the lodge keeper.
  Night 10: 16 at Bensi, 4 on the trail, 32 at Thang Gompa
    Load 4 (2 packages) is at Phedi with the lodge keeper.
    Load 5 (2 packages) is at Phedi with the lodge keeper.
  Night 11: 3 at Bensi, 17 on the trail, 32 at Thang Gompa
    Load 4 (2 packages) is at High Camp with Dawa Sherpa.
    Load 5 (2 packages) is at High Camp with Pemba Lama.
    Load 6 (13 packages) is at Dobhan with Bishnu Rai.
  Night 12: 3 at Bensi, 17 on the trail, 32 at Thang Gompa
    Load 4 (2 packages) is at Kharka with Dawa Sherpa.
    Load 5 (2 packages) is at Kharka with Pemba Lama.
    Load 6 (13 packages) is at Phedi with Bishnu Rai.
  Night 13: 3 at Bensi, 13 on the trail, 36 at Thang Gompa
    Load 6 (13 packages) is at High Camp with Tsering Dolma.
  Night 14: 3 at Bensi, 13 on the trail, 36 at Thang Gompa
    Load 6 (13 packages) is at Kharka with Tsering Dolma.
  Night 15: 3 at Bensi, 0 on the trail, 49 at Thang Gompa
