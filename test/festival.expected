200,000 periods, helper late for 0
stock    closest to dry       refusals  ready  in use
ramps    empty in period 362  170924    256    24779
buses    empty in period 362  125005    247    20324
grains   empty in period 362  93521     128    12632
packets  empty in period 362  44486     64     6452
filters  empty in period 362  16629     64     3557
windows  empty in period 362  14233     32     2359
spectra  empty in period 362  6149      14     999
voices   empty in period 362  2587      10     501
delays   empty in period 362  617       6      227
echoes   empty in period 24   82        4      80
loops    empty in period 37   11        4      38
reverbs  empty in period 91   17        2      20
The helper's reports added up to 68349035406.
50,000 periods, helper late for 0
stock    closest to dry        refusals  ready  in use
ramps    empty in period 123   60432     1487   24706
buses    empty in period 123   49037     1286   20348
grains   empty in period 123   42168     825    12845
packets  empty in period 123   27257     389    6560
filters  empty in period 123   12258     215    3496
windows  empty in period 123   20302     164    2281
spectra  empty in period 123   5671      52     978
voices   empty in period 123   12970     13     451
delays   empty in period 123   23528     0      129
echoes   empty in period 15    17114     0      21
loops    empty in period 71    9507      0      7
reverbs  empty in period 2000  5155      0      4
The helper's reports added up to 732147183.
