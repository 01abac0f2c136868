package,price,placements
Headline,50,80%
Footer month,70,4x30%
Launch,110,80% 2x50%
