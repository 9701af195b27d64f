expect Stage(:interviewed, "2").heading == "Round 2"
expect Stage(:interviewed, "2 years").heading == "2 years"
expect Stage(:screened).heading == "Screening"
