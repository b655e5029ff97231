Hand over 1 x $7,920.01 odd        $7,920.01
  for produce                      $7,919.58
  forfeited                            $0.43

Hand over 1 x $326,626.01 odd    $326,626.01
  for produce                    $326,626.01

Hand over 1 x $36,225.01 odd      $36,225.01
  for produce                     $36,225.01

Hand over 1 x $321,513.01 odd    $321,513.01
  for produce                    $321,513.01

Hand over 1 x $350,474.01 odd    $350,474.01
  for produce                    $350,474.01

Hand over 1 x $384,345.01 odd    $384,345.01
  for produce                    $384,345.01

Hand over 1 x $336,492.01 odd    $336,492.01
  for produce                    $336,492.01

Hand over 1 x $327,126.01 odd    $327,126.01
  for produce                    $327,126.01

Hand over 1 x $16,001.01 odd      $16,001.01
  for produce                     $16,001.01

Hand over 1 x $15,934.01 odd      $15,934.01
  for produce                     $15,934.01

Hand over 1 x $157,417.01 odd    $157,417.01
  for produce                    $157,417.01

Hand over 1 x $323,626.01 odd    $323,626.01
  for produce                    $323,626.01

Hand over 1 x $396,302.01 odd    $396,302.01
  for produce                    $396,302.01

Basket                         $3,000,000.70
Paid by vouchers and tokens    $3,000,000.70
Forfeited                              $0.43
Change to give back                    $0.00
Cash due                               $0.00

Room for more produce                  $0.43

The cash due is the lowest possible, but other pieces might forfeit less or need less change.

Other pieces might keep more of the saved kinds.
