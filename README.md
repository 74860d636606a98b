# ragged
A Stet package that cuts, pastes and slides rectangular blocks in rows of unequal length.
