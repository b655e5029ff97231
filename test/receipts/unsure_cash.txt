Hand over 1 x $106,817.01 odd    $106,817.01
  for produce                    $106,817.01

Hand over 1 x $54,529.01 odd      $54,529.01
  for produce                     $54,529.01

Hand over 1 x $84,033.01 odd      $84,033.01
  for produce                     $84,033.01

Hand over 1 x $326,626.01 odd    $326,626.01
  for produce                    $326,626.01

Hand over 1 x $350,474.01 odd    $350,474.01
  for produce                    $350,474.01

Hand over 1 x $384,345.01 odd    $384,345.01
  for produce                    $384,345.01

Hand over 1 x $336,492.01 odd    $336,492.01
  for produce                    $336,492.01

Hand over 1 x $327,126.01 odd    $327,126.01
  for produce                    $327,126.01

Hand over 1 x $16,001.01 odd      $16,001.01
  for produce                     $16,001.01

Hand over 1 x $18,876.01 odd      $18,876.01
  for produce                     $18,876.01

Hand over 1 x $274,753.01 odd    $274,753.01
  for produce                    $274,753.01

Hand over 1 x $323,626.01 odd    $323,626.01
  for produce                    $323,626.01

Hand over 1 x $396,302.01 odd    $396,302.01
  for produce                    $396,302.01

Pay in cash                            $0.57
  for produce                          $0.57

Basket                         $3,000,000.70
Paid by vouchers and tokens    $3,000,000.13
Forfeited                              $0.00
Change to give back                    $0.00
Cash due                               $0.57
  because of the limit                 $0.57

The forfeit is within the limit, but other pieces might leave less cash due.
