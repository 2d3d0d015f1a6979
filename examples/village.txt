# An example. Copy it, and put in your own entries and ballots.
title: Little Wickham Song Contest
points: 12 10 8 5 3 1
ties: countback, most judges, performed first

# The entries, in the order that they performed.
entry: The Bell Ringers
entry: Maud & the Marrows
entry: Two Left Wellies
entry: Zoë Appleyard
entry: The Young Farmers
entry: Allotment Blues Band
entry: Class 4 Recorders
entry: Old Tom's Accordion

judge: The Vicar
slot: first
12 Maud & the Marrows
10 Two Left Wellies
8 Old Tom's Accordion
5 Allotment Blues Band
3 Zoë Appleyard
1 Class 4 Recorders

judge: The Red Lion
12 The Young Farmers
10 Allotment Blues Band
8 Zoë Appleyard
5 Two Left Wellies
3 Maud & the Marrows
1 Class 4 Recorders

judge: Mrs Patel, Post Office
12 The Bell Ringers
10 Maud & the Marrows
8 Allotment Blues Band
5 The Young Farmers
3 Zoë Appleyard
1 Old Tom's Accordion

judge: The Cricket Club
12 Maud & the Marrows
10 Allotment Blues Band
8 Zoë Appleyard
5 The Bell Ringers
3 Two Left Wellies
1 Old Tom's Accordion

judge: Dr Okafor
12 The Young Farmers
10 Maud & the Marrows
8 Zoë Appleyard
5 Allotment Blues Band
3 Class 4 Recorders
1 The Bell Ringers

judge: The Women's Institute
12 Maud & the Marrows
10 Zoë Appleyard
8 The Bell Ringers
5 Class 4 Recorders
3 The Young Farmers
1 Two Left Wellies

judge: Mill Lane Farm
12 The Bell Ringers
10 The Young Farmers
8 Zoë Appleyard
5 Maud & the Marrows
3 Class 4 Recorders
1 Two Left Wellies

judge: The Primary School
12 The Bell Ringers
10 Maud & the Marrows
8 Class 4 Recorders
5 Allotment Blues Band
3 The Young Farmers
1 Zoë Appleyard

judge: The Mayor
slot: last
12 Maud & the Marrows
10 The Bell Ringers
8 Zoë Appleyard
5 The Young Farmers
3 Two Left Wellies
1 Allotment Blues Band
