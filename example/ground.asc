ncols 20
nrows 16
xllcorner 89.600
yllcorner 25.300
cellsize 0.002
24.0 24.0 24.0 24.0 19.0 19.0 19.0 19.0 19.0 19.0 19.0 19.0 19.0 19.0 19.0 20.0 20.0 15.0 15.0 15.0
24.0 24.0 24.0 24.0 19.0 19.0 19.0 19.0 19.0 19.0 19.0 19.0 19.0 19.0 19.0 20.0 20.0 15.0 15.0 15.0
24.0 24.0 24.0 24.0 19.0 19.0 19.0 19.0 19.0 19.0 19.0 19.0 19.0 19.0 19.0 20.0 20.0 15.0 15.0 15.0
24.0 24.0 24.0 24.0 19.0 19.0 19.0 19.0 19.0 19.0 19.0 19.0 19.0 19.0 19.0 20.0 20.0 15.0 15.0 15.0
24.0 24.0 24.0 24.0 22.0 22.0 22.0 22.0 22.0 22.0 22.0 22.0 22.0 22.0 22.0 20.0 20.0 15.0 15.0 15.0
24.0 24.0 24.0 24.0 19.5 19.5 19.5 19.5 19.5 20.4 20.4 20.4 20.4 20.4 20.4 20.0 20.0 15.0 15.0 15.0
24.0 24.0 24.0 24.0 19.5 19.5 19.5 19.5 19.5 20.4 20.4 20.4 20.4 20.4 20.4 20.0 20.0 15.0 15.0 15.0
24.0 24.0 24.0 24.0 19.5 19.5 19.5 19.5 19.5 20.4 20.4 20.4 20.4 20.4 20.4 20.0 20.0 15.0 15.0 15.0
24.0 24.0 24.0 24.0 19.5 19.5 19.5 19.5 19.5 20.4 20.4 20.4 20.4 20.4 20.4 20.0 20.0 15.0 15.0 15.0
24.0 24.0 24.0 24.0 19.5 19.5 19.5 19.5 19.5 20.4 20.4 20.4 20.4 20.4 20.4 20.0 20.0 15.0 15.0 15.0
24.0 24.0 24.0 24.0 19.5 19.5 19.5 19.5 19.5 20.4 20.4 20.4 20.4 20.4 20.4 20.0 20.0 15.0 15.0 15.0
24.0 18.5 18.5 24.0 19.5 19.5 19.5 19.5 19.5 20.4 20.4 20.4 20.4 20.4 20.4 20.0 20.0 15.0 15.0 15.0
24.0 18.5 18.5 24.0 19.5 19.5 19.5 19.5 19.5 20.4 20.4 20.4 20.4 20.4 20.4 20.0 20.0 15.0 15.0 15.0
24.0 24.0 24.0 24.0 21.4 21.4 21.4 21.4 21.4 21.4 21.4 21.4 21.4 21.4 21.4 20.0 20.0 15.0 15.0 15.0
24.0 24.0 24.0 24.0 21.4 21.4 21.4 21.4 21.4 21.4 21.4 21.4 21.4 21.4 21.4 20.0 20.0 15.0 15.0 15.0
24.0 24.0 24.0 24.0 21.4 21.4 21.4 21.4 21.4 21.4 21.4 21.4 21.4 21.4 21.4 20.0 20.0 15.0 15.0 15.0
