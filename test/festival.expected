200,000 periods, helper late for 0
stock    closest to dry       refusals  ready  in use
ramps    empty in period 362  170924    256    24779
buses    empty in period 362  125005    247    20324
grains   empty in period 362  93521     128    12632
packets  empty in period 362  44486     64     6452
filters  empty in period 362  16629     64     3557
windows  empty in period 362  14233     32     2359
spectra  empty in period 362  6149      14     999
voices   empty in period 362  2587      10     501
delays   empty in period 362  617       6      227
echoes   empty in period 24   82        4      80
loops    empty in period 37   11        4      38
reverbs  empty in period 91   17        2      20
The helper's reports added up to 68349035406.
50,000 periods, helper late for 0
stock    closest to dry        refusals  ready  in use
ramps    empty in period 123   73981     1487   24698
buses    empty in period 123   65326     1286   20343
grains   empty in period 123   54286     825    12835
packets  empty in period 123   36795     389    6558
filters  empty in period 123   23073     215    3495
windows  empty in period 123   28579     164    2286
spectra  empty in period 123   5433      52     980
voices   empty in period 123   10699     24     479
delays   empty in period 123   19597     0      159
echoes   empty in period 15    15055     0      24
loops    empty in period 71    9018      0      10
reverbs  empty in period 2000  5155      0      4
The helper's reports added up to 649012302.
