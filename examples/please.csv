spelling,earliest,latest
please,1985,1990
pleeeease,1996,2002
pleease,1999,2005
pls,1992,1998
plz,1994,1999
plzzz,2000,2004
plzz,2002-06,2006
PLZ,2003,2003
plx,2004,2005
plox,2006,2009
