net GND J1.1 U1.1
net D0 J1.2 U1.2
net D1 J1.3 U1.3
