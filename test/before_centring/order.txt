Grafted vine order
==================

Screened against the SAMPLE tables, and not a nursery's own.

Grape  Rootstock  Vines  Spares  Bundles  Plants  Left over
Gamay  161-49 C    1349      41       56    1400         10

Total: 56 bundles of 25, with 3% spares.

Les Crais
---------

Plant         Gamay on 161-49 C
Area          0.5000 ha
Vines         1349, 1.20 m apart
Rows          19, 2.50 m apart, bearing 270°
Turning room  6.00 m
Side margin   1.50 m

Obstacles, where a cost is the vines that deleting one alone would give back:
Obstacle  Corner east   north  Clearance  Tractor  Cost
Track           40.00  -10.00     2.00 m  passes     57
                40.00   60.00
Together they take 57 vines.

Ordered, as the best match:
  161-49 C        active lime 18% is within its limit of 25%
                  total lime wasn't given, so isn't checked
                  IPC wasn't given, so isn't checked
                  moderate drought risk is at its limit of moderate
                  grafts well with Gamay
                  medium vigour, as wanted

Also recommended, best first:
  41 B            active lime 18% is within its limit of 40%
                  total lime wasn't given, so isn't checked
                  IPC wasn't given, so isn't checked
                  moderate drought risk is at its limit of moderate
                  grafts well with Gamay
                  medium vigour, as wanted
  Fercal          active lime 18% is within its limit of 40%
                  total lime wasn't given, so isn't checked
                  IPC wasn't given, so isn't checked
                  moderate drought risk is at its limit of moderate
                  grafts well with Gamay
                  medium vigour, as wanted
  420 A           active lime 18% is near its limit of 20%
                  total lime wasn't given, so isn't checked
                  IPC wasn't given, so isn't checked
                  moderate drought risk is at its limit of moderate
                  grafts well with Gamay
                  low vigour, where medium is wanted
  140 Ru          active lime 18% is near its limit of 20%
                  total lime wasn't given, so isn't checked
                  IPC wasn't given, so isn't checked
                  moderate drought risk is within its limit of severe
                  grafts only fairly with Gamay
                  high vigour, where medium is wanted

Ruled out:
  Riparia Gloire  active lime 18% is over its limit of 6%
                  moderate drought risk is over its limit of low
  Gravesac        active lime 18% is over its limit of 6%
  101-14 MGt      active lime 18% is over its limit of 9%
                  moderate drought risk is over its limit of low
  44-53 M         active lime 18% is over its limit of 10%
  3309 C          active lime 18% is over its limit of 11%
                  moderate drought risk is over its limit of low
  SO4             active lime 18% is over its limit of 17%
  110 R           active lime 18% is over its limit of 17%
  1103 P          active lime 18% is over its limit of 17%
  Kober 5 BB      moderate drought risk is over its limit of low
  333 EM          no record of a graft with Gamay

Row list, in metres from the first vine to the last:
 Row  Vines  Length  From east  north  To east  north
 1/1     44   51.60      94.00   1.50    42.40   1.50
 1/2     27   31.20      38.00   1.50     6.80   1.50
 2/1     44   51.60      94.00   4.00    42.40   4.00
 2/2     27   31.20      38.00   4.00     6.80   4.00
 3/1     44   51.60      94.00   6.50    42.40   6.50
 3/2     27   31.20      38.00   6.50     6.80   6.50
 4/1     44   51.60      94.00   9.00    42.40   9.00
 4/2     27   31.20      38.00   9.00     6.80   9.00
 5/1     44   51.60      94.00  11.50    42.40  11.50
 5/2     27   31.20      38.00  11.50     6.80  11.50
 6/1     44   51.60      94.00  14.00    42.40  14.00
 6/2     27   31.20      38.00  14.00     6.80  14.00
 7/1     44   51.60      94.00  16.50    42.40  16.50
 7/2     27   31.20      38.00  16.50     6.80  16.50
 8/1     44   51.60      94.00  19.00    42.40  19.00
 8/2     27   31.20      38.00  19.00     6.80  19.00
 9/1     44   51.60      94.00  21.50    42.40  21.50
 9/2     27   31.20      38.00  21.50     6.80  21.50
10/1     44   51.60      94.00  24.00    42.40  24.00
10/2     27   31.20      38.00  24.00     6.80  24.00
11/1     44   51.60      94.00  26.50    42.40  26.50
11/2     27   31.20      38.00  26.50     6.80  26.50
12/1     44   51.60      94.00  29.00    42.40  29.00
12/2     27   31.20      38.00  29.00     6.80  29.00
13/1     44   51.60      94.00  31.50    42.40  31.50
13/2     27   31.20      38.00  31.50     6.80  31.50
14/1     44   51.60      94.00  34.00    42.40  34.00
14/2     27   31.20      38.00  34.00     6.80  34.00
15/1     44   51.60      94.00  36.50    42.40  36.50
15/2     27   31.20      38.00  36.50     6.80  36.50
16/1     44   51.60      94.00  39.00    42.40  39.00
16/2     27   31.20      38.00  39.00     6.80  39.00
17/1     44   51.60      94.00  41.50    42.40  41.50
17/2     27   31.20      38.00  41.50     6.80  41.50
18/1     44   51.60      94.00  44.00    42.40  44.00
18/2     27   31.20      38.00  44.00     6.80  44.00
19/1     44   51.60      94.00  46.50    42.40  46.50
19/2     27   31.20      38.00  46.50     6.80  46.50
