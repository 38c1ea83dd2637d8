expect shortened("Homeowners insurance") == "Homeowners insurance"
expect shortened("HOMEOWNERS WARRANTY") == "HOMEOWNERS W…"
expect shortened("🇵🇹".repeat(20)) == "🇵🇹".repeat(9) + "…"
