200,000 periods, helper late for 0
stock    closest to dry       refusals  ready  in use
ramps    empty in period 362  170924    256    24779
buses    empty in period 362  125005    247    20324
grains   empty in period 362  93521     128    12632
packets  empty in period 362  44486     64     6452
filters  empty in period 362  16629     64     3557
windows  empty in period 362  14233     32     2359
spectra  empty in period 362  6149      14     999
voices   empty in period 362  2587      10     501
delays   empty in period 362  617       6      227
echoes   empty in period 24   82        4      80
loops    empty in period 37   11        4      38
reverbs  empty in period 91   17        2      20
The helper's reports added up to 68349035406.
50,000 periods, helper late for 0
stock    closest to dry        refusals  ready  in use
ramps    empty in period 123   60464     1487   24706
buses    empty in period 123   48926     1286   20348
grains   empty in period 123   42004     825    12845
packets  empty in period 123   27385     389    6560
filters  empty in period 123   12314     215    3496
windows  empty in period 123   20249     164    2281
spectra  empty in period 123   5641      52     978
voices   empty in period 123   13680     17     453
delays   empty in period 123   23971     0      126
echoes   empty in period 15    17138     0      20
loops    empty in period 71    9299      0      8
reverbs  empty in period 2000  5155      0      4
The helper's reports added up to 732210896.
