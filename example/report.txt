Funds
Fund          Ordered  Received       Cost  Average in rotation  Average now
年金ファンド    1,000       800  2,004,400           2,507.8750   2,505.5000
Topix Core        600       400  1,002,150           2,502.8750   2,505.3750
Small Cap         400       300    751,600           2,502.3333   2,505.3333

Spread of average prices
In rotation  5.5417
Now          0.1667

Allocations
Fund          Fill  Shares    Price     Cost
年金ファンド  F1       300  2,500.0  750,000
年金ファンド  F2       200  2,503.5  500,700
年金ファンド  F3       100  2,508.0  250,800
年金ファンド  F4       200  2,514.5  502,900
Topix Core    F1       100  2,500.0  250,000
Topix Core    F2       200  2,503.5  500,700
Topix Core    F4       100  2,514.5  251,450
Small Cap     F1       100  2,500.0  250,000
Small Cap     F3       200  2,508.0  501,600

Reconciliation
Fill     Price  Filled  Allocated  Cost filled  Cost allocated  Difference
F1     2,500.0     500        500    1,250,000       1,250,000           0
F2     2,503.5     400        400    1,001,400       1,001,400           0
F3     2,508.0     300        300      752,400         752,400           0
F4     2,514.5     300        300      754,350         754,350           0
Total            1,500      1,500    3,758,150       3,758,150           0
