business_license (General business license): required
  rule food-prep (for food_service, which needs this) applies, given serves_food = yes, prepackaged_only = no

food_service (Food service permit): required
  prerequisites: business_license
  rule food-prep applies, given serves_food = yes, prepackaged_only = no

sidewalk_cafe (Sidewalk cafe permit): not required
  prerequisites: business_license
  rule outdoor-tables doesn't apply, given sidewalk_tables = 0

liquor (Liquor license): not required
  prerequisites: food_service
  rule alcohol doesn't apply, given serves_alcohol = no

assembly (Place of assembly permit): undetermined
  rule crowd may apply, given live_music = no
  missing answer: seats (How many seats are indoors?)
