// At 20 pixels, a Persian character is 8 wide and an English one is 9.
expect characters_per_line(432, :persian, 20) == 50
expect characters_per_line(431, :persian, 20) == 49
expect characters_per_line(432, :english, 20) == 44
expect characters_per_line(10, :english, 20) == 0

expect [44, 45, 75, 76].map(comfort) == [:cramped, :readable, :readable, :long]

// At 16 pixels, 73 Persian characters take 467.2.
expect width_for(75, :persian, 16) == 512 and width_for(75, :english, 16) == 572
expect width_for(73, :persian, 16) == 500
