{"groups": [{"name": "shop", "databases": [
  {
    "name": "orders",
    "checkpoints": [
      {"at": "2027-01-06T01:00:00Z", "change": 100, "sha256": "2c9d012f08529d41b389b2bfdf93aab0851dcf771562f9e4fb4c72f1dad9b8ab"},
      {"at": "2027-01-06T02:00:00Z", "change": 102, "sha256": "63d46dd7fce8b80bf39e6cd3d0c0241d7ef4b908b7a29d712dbe336448de73aa"},
      {"at": "2027-01-06T03:00:00Z", "change": 104, "sha256": "f22787fc55b8ebc7caad3a7d11d5e0a33f07ed1b5dd6f194027c7842eb080e66"}
    ],
    "pieces": [
      {"kind": "full", "file": "orders/full-100", "through": 100, "bytes": 9, "sha256": "2c9d012f08529d41b389b2bfdf93aab0851dcf771562f9e4fb4c72f1dad9b8ab"},
      {"kind": "partial", "file": "orders/partial-100-102", "after": 100, "through": 102, "peak_bytes": 23, "bytes": 26, "sha256": "37fef295dc098cbd9924ec24ebf7866fbd0496cdc374f95381fcd88c6473ecf6"},
      {"kind": "log", "file": "orders/log-100-102", "after": 100, "through": 102, "peak_bytes": 23, "bytes": 59, "sha256": "552f5f49a5fc6f41ef95be131adcdcb18c6d6164c2b6f5f928a30365906a350b"},
      {"kind": "log", "file": "orders/log-102-104", "after": 102, "through": 104, "peak_bytes": 38, "bytes": 61, "sha256": "ceeb2b29142a3599fa33347d5d1f1aeeb5be04dbdb5db0e93aebe68165237d5a"}
    ]
  },
  {
    "name": "billing",
    "checkpoints": [
      {"at": "2027-01-06T01:00:00Z", "change": 40, "sha256": "dd10fb98e6e4235f7323475ea0a8153b25839587facd329ab2c3d4c246578786"},
      {"at": "2027-01-06T02:00:00Z", "change": 42, "sha256": "a3d3b065f113000e0d48f66fe235452887dec33552c568060bd97a76edc07ea0"},
      {"at": "2027-01-06T03:00:00Z", "change": 44, "sha256": "e70d037346fe7a50a6402e80d1e2eff6303612075267d29f2e95f4f874569dfd"}
    ],
    "pieces": [
      {"kind": "full", "file": "billing/full-40", "through": 40, "bytes": 7, "sha256": "dd10fb98e6e4235f7323475ea0a8153b25839587facd329ab2c3d4c246578786"},
      {"kind": "full", "file": "billing/full-42", "through": 42, "bytes": 20, "sha256": "a3d3b065f113000e0d48f66fe235452887dec33552c568060bd97a76edc07ea0"},
      {"kind": "log", "file": "billing/log-40-42", "after": 40, "through": 42, "peak_bytes": 20, "bytes": 56, "sha256": "e15a21515903fe69ae881a435006af3b116c6f01fd2c1e81c30f5d056a7daea8"},
      {"kind": "log", "file": "billing/log-42-44", "after": 42, "through": 44, "peak_bytes": 33, "bytes": 57, "sha256": "4140e4e5af60d1b3a264251cea778aee0bad939401654850adc2ac9f64930666"}
    ]
  }
]}]}
