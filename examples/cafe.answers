serves_food = yes
prepackaged_only = no
serves_alcohol = no
live_music = no
sidewalk_tables = 0
seats = ?  # The layout isn't final.
