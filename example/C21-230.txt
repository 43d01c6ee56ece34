C21-230: retest

% of references           cane yield        sugar content          sugar yield           ratooning
overall          111.4% (1 complete)  101.8% (1 complete)  113.3% (1 complete)  97.0% (1 complete)
São Paulo                          -                    -                    -                   -
Nordeste         111.4% (1 complete)  101.8% (1 complete)  113.3% (1 complete)  97.0% (1 complete)
  Carpina        111.4% (3 harvests)  101.7% (3 harvests)  113.3% (3 harvests)  97.0% (2 harvests)
  Rio Largo      111.4% (2 harvests)  101.8% (2 harvests)  113.3% (2 harvests)   96.9% (1 harvest)

candidate / references               cane yield, t/ha  sugar content, kg/t  sugar yield, t/ha  ratooning, % kept
Carpina, trial FE-2023, harvest 1         98.5 / 86.7        141.3 / 140.2        13.9 / 12.2
Carpina, trial FE-2023, harvest 2         84.3 / 79.1        142.3 / 138.9        12.0 / 11.0        85.6 / 91.2
Carpina, trial FE-2023, harvest 3         76.8 / 67.1        143.0 / 140.2         11.0 / 9.4        77.9 / 77.4
Rio Largo, trial FE-2023, harvest 1      106.1 / 93.8        141.3 / 140.2        15.0 / 13.1
Rio Largo, trial FE-2023, harvest 2       91.1 / 83.2        143.1 / 139.3        13.0 / 11.6        85.9 / 88.6
Rio Largo, trial FE-2023, harvest 3          - / 73.0            - / 139.3           - / 10.2           - / 77.7

disease      disqualifies at  sites  worst score
smut                       4      2  2 at Carpina, trial FE-2023, harvest 2
orange rust                6      2  3 at Rio Largo, trial FE-2023, harvest 2

still lacks:
  - 2 more complete sites overall
  - a complete site in 1 more region to advance widely
  - 2 more complete sites in São Paulo
  - 1 more complete site in Nordeste
  - 1 more harvest at Rio Largo
  - its own result at Rio Largo, trial FE-2023, harvest 3
