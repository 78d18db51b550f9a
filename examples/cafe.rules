# Made-up rules for opening a cafe.

question serves_food: yes/no "Will you serve food?"
question prepackaged_only: yes/no "Is all of it sold in sealed packages?"
question serves_alcohol: yes/no "Will you serve alcohol?"
question live_music: yes/no "Will there be live music?"
question seats: count "How many seats are indoors?"
question sidewalk_tables: count "How many tables are on the sidewalk?"
question floor_area: number "What is the floor area, in square meters?"

permit food_service "Food service permit"
  needs business_license
  rule food-prep: serves_food and not prepackaged_only

permit sidewalk_cafe "Sidewalk cafe permit"
  needs business_license
  rule outdoor-tables: sidewalk_tables > 0

permit liquor "Liquor license"
  needs food_service
  rule alcohol: serves_alcohol

permit assembly "Place of assembly permit"
  rule crowd: seats >= 50 or (live_music and floor_area > 92.5)

permit business_license "General business license"
