# An example only. Each chamber supplies its own.
max_degree = 2
order = wider_first
identical_to_rejected = falls
wider_than_adopted = stands
rival_insertion = stands
