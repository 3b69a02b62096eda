spelling,finding,parent,source
plx,from,plz,a forum post of 2004
plzzz,not from,plzz,
