
1167345364 9796 22 2 4774
