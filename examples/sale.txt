item 4.50 produce Tomatoes
item 3.25 produce Kale
item 6.50 dairy   Goat cheese
item 7.00 bread   Sourdough
item 4.00 crafts  Soap

hold 4 match  2
hold 6 snap   1
hold 1 senior 5
hold 1 health 10
