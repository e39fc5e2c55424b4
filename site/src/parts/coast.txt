58.64,-3.03 58.48,-3.11 58.43,-3.04 58.30,-3.25 58.11,-3.64 57.96,-3.99 57.86,-4.01 57.86,-3.78
57.68,-4.00 57.52,-4.23 57.60,-3.87 57.72,-3.35 57.67,-3.05 57.70,-2.80 57.67,-2.45 57.71,-1.99
57.60,-1.81 57.48,-1.76 57.31,-1.98 57.13,-2.04 56.95,-2.19 56.71,-2.42 56.55,-2.57 56.46,-2.74
56.44,-2.98 56.42,-2.80 56.35,-2.78 56.28,-2.58 56.19,-2.82 56.20,-2.98 56.06,-3.16 56.02,-3.60
55.98,-3.20 55.96,-2.99 56.06,-2.78 56.01,-2.50 55.91,-2.13 55.77,-1.97 55.60,-1.67 55.45,-1.58
55.13,-1.48 54.92,-1.34 54.70,-1.18 54.63,-1.13 54.56,-0.79 54.49,-0.57 54.29,-0.37 54.12,-0.07
54.05,-0.19 53.88,-0.12 53.60,0.14 53.64,-0.08 53.72,-0.30 53.57,-0.01 53.42,0.21 53.18,0.36
53.08,0.33 52.91,0.04 52.79,0.34 52.97,0.51 52.98,0.95 52.93,1.34 52.74,1.68 52.48,1.77 52.30,1.68
52.08,1.58 51.93,1.33 51.85,1.29 51.77,1.12 51.74,0.93 51.61,0.95 51.52,0.78 51.49,0.48 51.44,0.76
51.37,1.00 51.40,1.44 51.31,1.39 51.16,1.41 51.06,1.10 50.91,0.98 50.92,0.78 50.83,0.55 50.73,0.25
50.81,-0.18 50.77,-0.68 50.72,-0.79 50.78,-1.08 50.83,-1.30 50.72,-1.56 50.70,-1.92 50.59,-1.97
50.62,-2.38 50.52,-2.45 50.68,-2.72 50.71,-2.95 50.61,-3.39 50.45,-3.48 50.37,-3.50 50.21,-3.67
50.22,-3.84 50.33,-4.15 50.34,-4.45 50.32,-4.74 50.22,-4.80 50.12,-5.04 49.96,-5.20 50.09,-5.33
50.11,-5.50 50.04,-5.58 50.06,-5.72 50.17,-5.68 50.24,-5.38 50.42,-5.12 50.55,-5.02 50.60,-4.80
50.79,-4.57 51.02,-4.53 51.00,-4.32 51.20,-4.23 51.25,-3.78 51.19,-3.33 51.22,-3.02 51.39,-2.98
51.50,-2.73 51.70,-2.48 51.57,-2.76 51.54,-2.99 51.39,-3.20 51.39,-3.54 51.48,-3.75 51.60,-3.88
51.54,-4.20 51.60,-4.31 51.66,-4.12 51.73,-4.42 51.72,-4.65 51.60,-4.93 51.73,-5.23 51.84,-5.12
51.88,-5.31 52.03,-5.07 52.03,-4.87 52.13,-4.69 52.26,-4.22 52.43,-4.10 52.61,-4.13 52.72,-4.08
52.91,-4.15 52.87,-4.43 52.79,-4.52 52.79,-4.76 52.95,-4.56 53.05,-4.35 53.15,-4.41 53.30,-4.69
53.41,-4.55 53.42,-4.30 53.30,-4.08 53.26,-4.02 53.35,-3.86 53.30,-3.65 53.36,-3.33 53.28,-3.11
53.40,-3.19 53.45,-3.04 53.57,-3.11 53.72,-2.96 53.79,-3.08 53.93,-3.06 53.99,-2.89 54.17,-2.85
54.14,-3.03 54.05,-3.20 54.27,-3.41 54.51,-3.65 54.72,-3.50 54.93,-3.30 54.97,-3.07 54.97,-3.55
54.87,-3.65 54.77,-4.05 54.86,-4.35 54.68,-4.39 54.86,-4.82 54.64,-4.87 54.86,-5.15 55.01,-5.17
55.04,-5.05 55.25,-4.86 55.47,-4.65 55.58,-4.69 55.71,-4.90 55.95,-4.88 55.87,-5.00 55.84,-5.22
55.98,-5.38 55.77,-5.33 55.57,-5.47 55.33,-5.54 55.30,-5.79 55.45,-5.72 55.70,-5.67 55.94,-5.68
56.22,-5.59 56.42,-5.50 56.65,-5.31 56.51,-5.68 56.64,-5.99 56.72,-6.22 56.78,-5.87 57.01,-5.85
57.13,-5.68 57.28,-5.70 57.40,-5.83 57.57,-5.82 57.85,-5.80 57.87,-5.44 57.92,-5.22 58.07,-5.44
58.13,-5.27 58.25,-5.39 58.28,-5.14 58.48,-5.11 58.62,-5.00 58.56,-4.66 58.53,-4.35 58.59,-4.02
58.57,-3.80 58.62,-3.54 58.67,-3.37

57.70,-6.30 57.58,-6.14 57.32,-6.09 57.25,-5.88 57.24,-5.70 57.03,-5.99 57.17,-5.98 57.16,-6.30
57.34,-6.50 57.43,-6.78 57.60,-6.63 57.51,-6.40

56.65,-6.13 56.52,-5.93 56.44,-5.66 56.32,-5.88 56.28,-6.34 56.39,-6.12 56.48,-6.10 56.57,-6.32

56.14,-5.70 55.82,-5.96 55.66,-6.03 55.59,-6.30 55.76,-6.29 55.68,-6.51 55.86,-6.45 55.93,-6.12
56.03,-5.95

55.72,-5.28 55.63,-5.14 55.45,-5.10 55.46,-5.31 55.62,-5.39

58.51,-6.26 58.35,-6.17 58.20,-6.35 58.00,-6.40 57.87,-6.70 57.73,-6.97 57.83,-7.10 57.93,-6.88
58.06,-7.10 58.23,-7.02 58.30,-6.75

50.76,-1.30 50.69,-1.08 50.58,-1.28 50.66,-1.57

54.42,-4.37 54.29,-4.31 54.14,-4.47 54.05,-4.78 54.23,-4.70 54.36,-4.54
