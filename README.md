# Consent to Late Orders

A retailer's backorder service that tracks each customer's agreement to shipping delays. It's an
HTTP API on Postgres, written in Stet.
