Tank       Holds    Capacity    Full
1P    299,990 kg  900,000 kg   33.3%
1S          0 kg  900,000 kg    0.0%
2P        990 kg      990 kg  100.0%
