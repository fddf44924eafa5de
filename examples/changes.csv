policy,date,kind,premium
M-101,2027-06-20,endorsement,78.00
L-202,2027-06-02,cancellation,
