# An escalator with a worm gearbox. At 960 rpm its steps move at about 0.5 m/s.
title "Escalator 4, upper drive"
speeds 200 to 1500 rpm
margin 5%

motor "motor rotor"
  gear worm 2 teeth

shaft "gearbox output"
  gear "worm wheel" 49 teeth
  sprocket "drive sprocket" 23 teeth

shaft "main shaft"
  sprocket "main sprocket" 65 teeth
  sprocket "step sprocket" 16 teeth  # It pulls the step chain, so it needs no chain line.
  sprocket "handrail driver" 30 teeth

shaft "handrail shaft"
  sprocket "handrail sprocket" 26 teeth

mesh worm "worm wheel"
chain "drive sprocket" "main sprocket"
chain "handrail driver" "handrail sprocket"

mode "truss bounce"
  at 200 rpm 5.2 Hz
  at 600 rpm 5.3 Hz
  at 1000 rpm 5.5 Hz
  at 1500 rpm 5.6 Hz

mode "machine bed rock"
  at 200 rpm 17.4 Hz
  at 600 rpm 17.9 Hz
  at 1000 rpm 18.8 Hz
  at 1500 rpm 19.3 Hz

mode "landing plate hum"
  at 400 rpm 27.5 Hz
  at 900 rpm 26.8 Hz
  at 1400 rpm 25.9 Hz

pitch "step sprocket" 135.47 mm

run standby 0.2 m/s within 20%
run rated 0.5 m/s within 5%
run "rush hour" 0.65 m/s within 5%
run metro 0.75 m/s within 3%
run inspection 320 rpm within 10%
