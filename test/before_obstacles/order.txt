Grafted vine order
==================

Screened against the SAMPLE tables, and not a nursery's own.

Grape  Rootstock  Vines  Spares  Bundles  Plants  Left over
Gamay  161-49 C    1691      51       70    1750          8

Total: 70 bundles of 25, with 3% spares.

Les Crais
---------

Plant         Gamay on 161-49 C
Area          0.5000 ha
Vines         1691, 1.00 m apart
Rows          19, 2.50 m apart, bearing 270°
Turning room  6.00 m
Side margin   1.50 m

Ordered, as the best match:
  161-49 C        active lime 18% is within its limit of 25%
                  total lime wasn't given, so isn't checked
                  IPC wasn't given, so isn't checked
                  moderate drought risk is at its limit of moderate
                  grafts well with Gamay
                  medium vigour, as wanted

Also recommended, best first:
  41 B            active lime 18% is within its limit of 40%
                  total lime wasn't given, so isn't checked
                  IPC wasn't given, so isn't checked
                  moderate drought risk is at its limit of moderate
                  grafts well with Gamay
                  medium vigour, as wanted
  Fercal          active lime 18% is within its limit of 40%
                  total lime wasn't given, so isn't checked
                  IPC wasn't given, so isn't checked
                  moderate drought risk is at its limit of moderate
                  grafts well with Gamay
                  medium vigour, as wanted
  420 A           active lime 18% is near its limit of 20%
                  total lime wasn't given, so isn't checked
                  IPC wasn't given, so isn't checked
                  moderate drought risk is at its limit of moderate
                  grafts well with Gamay
                  low vigour, where medium is wanted
  140 Ru          active lime 18% is near its limit of 20%
                  total lime wasn't given, so isn't checked
                  IPC wasn't given, so isn't checked
                  moderate drought risk is within its limit of severe
                  grafts only fairly with Gamay
                  high vigour, where medium is wanted

Ruled out:
  Riparia Gloire  active lime 18% is over its limit of 6%
                  moderate drought risk is over its limit of low
  Gravesac        active lime 18% is over its limit of 6%
  101-14 MGt      active lime 18% is over its limit of 9%
                  moderate drought risk is over its limit of low
  44-53 M         active lime 18% is over its limit of 10%
  3309 C          active lime 18% is over its limit of 11%
                  moderate drought risk is over its limit of low
  SO4             active lime 18% is over its limit of 17%
  110 R           active lime 18% is over its limit of 17%
  1103 P          active lime 18% is over its limit of 17%
  Kober 5 BB      moderate drought risk is over its limit of low
  333 EM          no record of a graft with Gamay

Row list, in metres from the first vine to the last:
Row  Vines  Length  From east  north  To east  north
  1     89   88.00      94.00   1.50     6.00   1.50
  2     89   88.00      94.00   4.00     6.00   4.00
  3     89   88.00      94.00   6.50     6.00   6.50
  4     89   88.00      94.00   9.00     6.00   9.00
  5     89   88.00      94.00  11.50     6.00  11.50
  6     89   88.00      94.00  14.00     6.00  14.00
  7     89   88.00      94.00  16.50     6.00  16.50
  8     89   88.00      94.00  19.00     6.00  19.00
  9     89   88.00      94.00  21.50     6.00  21.50
 10     89   88.00      94.00  24.00     6.00  24.00
 11     89   88.00      94.00  26.50     6.00  26.50
 12     89   88.00      94.00  29.00     6.00  29.00
 13     89   88.00      94.00  31.50     6.00  31.50
 14     89   88.00      94.00  34.00     6.00  34.00
 15     89   88.00      94.00  36.50     6.00  36.50
 16     89   88.00      94.00  39.00     6.00  39.00
 17     89   88.00      94.00  41.50     6.00  41.50
 18     89   88.00      94.00  44.00     6.00  44.00
 19     89   88.00      94.00  46.50     6.00  46.50
