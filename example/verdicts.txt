variety  verdict               sites  cane yield  sugar content  sugar yield  ratooning  why
C21-014  advance widely            4      110.1%         101.1%       111.4%     101.0%
C21-087  advance for Nordeste      4      102.0%          99.8%       101.7%      99.3%  poor sugar yield in São Paulo; passes in Nordeste
C21-230  retest                    2      111.4%         101.8%       113.3%      97.0%
C21-102  drop                      2      125.3%         102.4%       128.3%     100.4%  smut 6 at Jaú
C21-155  drop                      2       98.1%          99.2%        97.3%      75.4%  poor ratooning in São Paulo

C21-230 still lacks:
  - 2 more complete sites overall
  - a complete site in 1 more region to advance widely
  - 2 more complete sites in São Paulo
  - 1 more complete site in Nordeste
  - 1 more harvest at Rio Largo
  - its own result at Rio Largo, trial FE-2023, harvest 3
