Plates, with each region as HEX's share of the brightness
P1  AA 0.00-19.58%, AB 34.17-63.83%, BB 78.92-100.00%, too faint below 1000
P2  AA 0.00-8.32%, AB 15.30-44.77%, BB 67.28-100.00%, too faint below 768.75
P3  no new calls: the blank in A2 glows
P4  no new calls: the AB and BB controls overlap or are out of order

Old calls (rows) against new calls (columns)
          AA  AB  BB  faint  between  bad plate  total
AA         3   2   0      0        0          0      5
AB         0   1   0      0        1          1      3
BB         0   0   1      0        0          1      2
uncalled   0   0   1      1        0          0      2
total      3   3   2      1        1          2     12

Calls against the recorded parents
                              old  new
called                         10    8
  and contradict the parents    4    1
called by both methods          7    7
  and contradict the parents    3    1

Changed calls: 6
plate  well  sample   old       new        parents  contradicts
P2     B1    seed-06  AA        AB         AA x BB  old
P2     B2    seed-07  AA        AB         BB x ?   old
P2     B3    seed-08  uncalled  BB         BB x BB  neither
P2     B4    seed-09  AB        between    BB x BB  old
P3     B1    seed-11  AB        bad plate  AA x BB  neither
P4     B1    seed-12  BB        bad plate  ? x ?    neither
