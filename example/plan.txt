Araras: 3 of 6 places
  plant: RB867515, RB966928, C21-230

Rio Largo: 3 of 8 places
  plant: RB867515, RB966928, C21-230

C21-087: advance for Nordeste, has no goal
C21-230: retest, aims widely
