# An escalator with a worm gearbox. At 960 rpm its steps move at about 0.5 m/s.
title "Escalator 4, upper drive"

motor "motor rotor"
  gear worm 2 teeth

shaft "gearbox output"
  gear "worm wheel" 49 teeth
  sprocket "drive sprocket" 23 teeth

shaft "main shaft"
  sprocket "main sprocket" 65 teeth
  sprocket "step sprocket" 16 teeth  # It pulls the step chain, so it needs no chain line.
  sprocket "handrail driver" 30 teeth

shaft "handrail shaft"
  sprocket "handrail sprocket" 26 teeth

mesh worm "worm wheel"
chain "drive sprocket" "main sprocket"
chain "handrail driver" "handrail sprocket"
