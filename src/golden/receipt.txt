 WHERE THIS TRUCK DUMPS                                Shift 7   Earned $33,542





─ Train 1 is away ──────────────────────────────────────────────────────────────
 ▄█▄▄██▌ #3   83t #4   84t #5   85t #6   86t ▌      ▐ ▌      ▐ ▌      ▐ ▌      ▐
◢O▀OO▀O▘╴▀o▀▀▀▀o▀╴▀o▀▀▀▀o▀╴▀o▀▀▀▀o▀╴▀o▀▀▀▀o▀╴▀o▀▀▀▀o▀╴▀o▀▀▀▀o▀╴▀o▀▀▀▀o▀╴▀o▀▀▀▀o▀
╤═╤═╤═╤═╤═╤═╤═╤═╤═╤═╤═╤═╤═╤═╤═╤═╤═╤═╤═╤═╤═╤═╤═╤═╤═╤═╤═╤═╤═╤═╤═╤═╤═╤═╤═╤═╤═╤═╤═╤═

                             True contents   Standard contract
                  Iron       62.3            ≥ 62.0
                  Impurity    4.5            ≤ 5.0

                  On spec, so it earns the full price.

                  338 t × $100 = $33,800





Enter carry on
