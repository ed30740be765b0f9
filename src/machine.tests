// Other tests go by `max_length`, so they wouldn't notice if it shrank.
expect Length.of(1_073_741_824) is not none and Length.of(1_073_741_825) is none
