Hand over 6 x $1.00 snap      $6.00
  for Sourdough               $6.00

Hand over 1 x $5.00 senior    $5.00
  for Tomatoes                $4.50
  for Kale                    $0.50

Hand over 1 x $10.00 health  $10.00
  for Kale                    $2.75
  for Goat cheese             $6.50
  change                      $0.75

Pay in cash                   $5.00
  for Sourdough               $1.00
  for Soap                    $4.00

Basket                       $25.25
Paid by vouchers and tokens  $20.25
Forfeited                     $0.00
Change to give back           $0.75
Cash due                      $5.00
