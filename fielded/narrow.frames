¢
±®¾Ëˆ[†E‰vR
!žÐ1‚äLÛÅg3¿YO×îlßË:Oœ|)êû8½õQ#¤‹¸“¹Ÿ ŠÝ