1. Retune welding from channel 2 to 3
2. Switch on new cell assembly on channel 2

No radio has to be switched off.
No plan retunes fewer radios.

                                 This plan  Old module
Radios retuned                           1           4
Radios retuned twice                     0           1
Radios switched off temporarily          0           0
Locked radios disturbed                  0           1
Cells left without a channel             0           0
