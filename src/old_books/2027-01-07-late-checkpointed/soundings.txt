Tank                         Holds                      Capacity   Full
1P                      424,697 kg                    900,000 kg  47.1%
1S                      105,643 kg                    900,000 kg  11.7%
1p                            0 kg                          1 kg   0.0%
Huge A                        2 kg  1,000,000,000,000,000,000 kg  <0.1%
Huge B  999,999,999,999,999,998 kg  1,000,000,000,000,000,000 kg  99.9%
