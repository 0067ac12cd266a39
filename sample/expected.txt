1. Retune welding from channel 2 to 3
2. Switch on new cell assembly on channel 2

No radio has to be switched off.
No plan retunes fewer radios.
