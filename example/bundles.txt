# Each line is a bundle on sale, and the collections that come in it.
country practice: statutes, appeals, farming
harbour practice: statutes, shipping
complete: statutes, appeals, farming, shipping
