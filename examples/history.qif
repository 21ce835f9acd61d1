!Account
NBrokerage
TInvst
^
!Type:Invst
D3/14/96
NBuy
YPhilip Morris
I92 3/8
Q100
O39.00
T9,276.50
^
D4/11/97
NStkSplit
YPhilip Morris
Q30
^
D6/ 2/98
NBuy
YIndex Fund
I25 1/2
Q200
T5,100.00
^
D12/18/98
NReinvDiv
YIndex Fund
I28.40
Q3.125
T88.75
^
D1/27' 3
NShrsOut
YPhilip Morris
Q300
^
D1/27' 3
NShrsIn
YAltria
Q300
^
D5/ 6'10
NSell
YAltria
I21.10
Q100
T2,110.00
^
D9/ 1'15
NSell
YAcme
I14
Q50
T700.00
^
