# An example. Copy it, and put in your own entries and ballots.
title: Little Wickham Song Contest
points: 12 10 8 5 3 1
ties: countback, most judges, performed first

# The entries, in the order that they performed.
entry: The Bell Ringers
entry: Maud & the Marrows
entry: Two Left Wellies
entry: Zoë Appleyard
entry: The Young Farmers
entry: Allotment Blues Band
entry: Class 4 Recorders
entry: Old Tom's Accordion

judge: The Vicar
slot: first
12 Class 4 Recorders
10 Two Left Wellies
8 The Young Farmers
5 Maud & the Marrows
3 Old Tom's Accordion
1 The Bell Ringers

judge: The Red Lion
12 The Bell Ringers
10 Allotment Blues Band
8 Zoë Appleyard
5 Maud & the Marrows
3 Two Left Wellies
1 The Young Farmers

judge: Mrs Patel, Post Office
12 Zoë Appleyard
10 The Bell Ringers
8 Maud & the Marrows
5 The Young Farmers
3 Allotment Blues Band
1 Class 4 Recorders

judge: The Cricket Club
12 Two Left Wellies
10 Class 4 Recorders
8 Allotment Blues Band
5 Zoë Appleyard
3 Maud & the Marrows
1 The Bell Ringers

judge: Dr Okafor
12 Maud & the Marrows
10 Allotment Blues Band
8 The Young Farmers
5 Zoë Appleyard
3 The Bell Ringers
1 Class 4 Recorders

judge: The Women's Institute
12 The Bell Ringers
10 Zoë Appleyard
8 Allotment Blues Band
5 Old Tom's Accordion
3 Maud & the Marrows
1 The Young Farmers

judge: Mill Lane Farm
12 The Bell Ringers
10 Zoë Appleyard
8 Maud & the Marrows
5 Old Tom's Accordion
3 The Young Farmers
1 Allotment Blues Band

judge: The Primary School
12 Class 4 Recorders
10 Zoë Appleyard
8 The Bell Ringers
5 Maud & the Marrows
3 Two Left Wellies
1 The Young Farmers

judge: The Mayor
slot: last
12 Allotment Blues Band
10 Maud & the Marrows
8 The Young Farmers
5 Old Tom's Accordion
3 Zoë Appleyard
1 Class 4 Recorders
