invoice,line,description,quantity,value
F-1041,1,Wire harness,500,"6,250.00"
F-1041,2,Connector,1200,414.00
F-1042,1,Relay,300,871.50
F-1042,2,Connector,800,276.00
F-1043,1,Connector,400,138.00
F-1043,2,Fuse box,150,"2,804.25"
F-1044,1,Relay,250,726.25
F-1044,2,Connector,1200,414.00
