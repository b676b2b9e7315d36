3,L1,Lake,1001,334,1052,332,1118,202,1186,289,1149,470,1301,190,1389,117,1406,165,1468,233,1552,202,1563,311,1541,403,1531,457,1871,253,1859,344,1887,309,1743,179,1017,209,676,176
